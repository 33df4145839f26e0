lighthouse
  poly yellow 34 80  -8 92  -8 72
  poly yellow 34 80  76 92  76 72
  wall white 42 6 28 17
  roof red 42 23  73 23  67 32  42 32
  poly white 19 6  49 6  43 72  25 72
  poly red 20 20  48 20  46.5 33  21.5 33
  poly red 22.5 46  45.5 46  44 59  24 59
  windows yellow 14 12  27 74
  box black 21 71 26 3
  roof red 24 86  44 86  34 98
  windows sky 7 7  55 11  30.5 36
  blob slate 2 0  14 10  40 7  70 9  80 0

floating_house
  sticks black 30 46 8 70  30 46 30 80  30 46 52 70
  oval red 7 77 10 12
  oval blue 53 77 10 12
  oval yellow 30 87 10 12
  poly peach 12 0  54 5  51 32  9 27
  roof purple 3 26  57 33  29 50
  poly red 28 2  38 3  36 19  26 18
  windows sky 8 8  14 13  41 17
  curve grey -4 6  -8 14  -4 22
  curve grey 62 8  67 16  63 24

ship
  poly red 34 44  52 44  49 62  35 62
  stripes black 4  37 60 47 60
  box white 22 34 54 12
  box white 10 22 76 13
  dots blue 2.2  18 28  28 28  38 28  48 28  58 28  68 28  78 28  30 40  42 40  54 40  66 40
  poly navy 0 23  108 25  94 3  6 3
  stripes white 2  8 17 96 18
  sticks black 68 46 68 60
  puff grey 28 70 13 6
  limb blue 5 5  -4 3  12 5  28 1  46 5  64 1  84 5  108 2

fairy
  limb sky 5 22  34 54  14 70
  limb lilac 5 17  34 48  12 40
  bars peach 4.5  34 24 24 2  44 24 42 2  44 54 62 58
  poly pink 18 22  28 25  34 18  42 24  50 19  60 25  45 44  45 58  33 58  33 44
  puff yellow 38 72 15 14
  balls peach 10.5  41 69
  eyes black 1.8  38 71  46 71
  curve red 37 65  42 63  46 65
  sticks brown 62 58 70 76
  poly yellow 72 92  75 85  83 84  77 79  78 72  71 76  65 72  66 80  61 85  69 85
  dots orange 1.5  84 68  78 60  86 54

buoy
  bars red 3.5  18 22 27 60  46 22 37 60  22 40 42 40
  blob yellow 26 44  32 56  38 44
  box red 24 60 16 4
  balls yellow 6  32 70
  rays orange 32 70 9 14
  poly red 8 24  56 24  50 5  14 5
  stripes white 5  15 16 49 16
  limb blue 6 6  -4 3  10 7  24 2  40 7  54 2  68 6

boy
  oval sky 42 8 46 9
  bars peach 6  30 40 10 54  54 40 76 58
  box blue 28 20 28 26
  stripes white 3  30 30 54 30  30 38 54 38
  limb red 15 15  14 24  26 15  58 15  70 24
  stripes white 6  28 11 28 19  56 11 56 19
  burst brown 42 67 20 17
  balls peach 15  42 59
  eyes black 2.4  36 62  48 62
  curve red 35 54  42 50  49 54

pier
  sticks black 6 2 6 26  28 2 28 26  50 2 50 26  72 2 72 26  94 2 94 26
  line slate 6 4  28 24  50 4  72 24  94 4
  line slate 6 24  28 4  50 24  72 4  94 24
  box brown -2 25 104 4
  wall white 46 29 50 22
  roof teal 42 51  100 51  88 58  82 68  71 73  60 68  54 58
  windows sky 9 13  51 34  66 34  81 34
  sticks black 71 73 71 86  0 37 46 37  2 29 2 37  13 29 13 37  24 29 24 52  35 29 35 37
  poly red 71 86  83 82  71 78
  balls yellow 3.5  24 54
  limb blue 5 5  -4 2  12 5  28 1  46 5  64 1  84 5  104 2

pear
  limb brown 4 3  30 72  31 84  37 91
  blob green 33 82  46 92  60 86  48 78
  blob lime 30 0  6 8  2 30  16 52  20 70  30 77  40 70  44 52  58 30  54 8
  dots yellow 8  20 24
  dots brown 1  40 20  46 30  36 34  42 12

sea_lion
  blob sand -8 0  4 10  50 12  84 8  90 0
  poly slate 14 14  -6 28  0 16  -6 8
  blob slate 8 14  32 30  48 44  52 66  64 76  84 72  74 60  74 36  62 12  32 9
  limb slate 10 5  56 26  60 12  76 9
  balls black 2.6  84 72
  eyes black 2.6  66 68
  sticks black 76 67 88 61  75 65 83 56

swimming_lion
  poly teal 12 34  -8 56  2 34  -8 14
  blob teal 6 34  26 24  54 38  68 24  52 6  24 10
  dots lime 3  24 17  34 22  36 12  46 17
  bars yellow 8  66 24 84 12  72 32 94 26
  oval yellow 62 28 14 16
  burst orange 68 56 31 31
  balls yellow 5  56 71  80 71
  balls yellow 17  68 56
  poly brown 63 55  73 55  68 49
  curve brown 60 47  64 44  68 49  72 44  76 47
  eyes black 2.6  61 61  75 61
  ring blue 102 70 3 3
  ring blue 106 82 4.5 4.5

jellyfish
  limb lilac 5 2  16 48  10 34  16 20  8 4
  limb purple 5 2  28 48  32 32  24 16  30 0
  limb lilac 5 2  42 48  38 32  46 18  42 2
  limb purple 5 2  54 48  60 36  54 22  64 8
  blob pink 2 48  10 72  35 84  60 72  68 48  52 46  35 44  18 46
  dots white 2.6  20 72  35 77  50 72
  eyes black 2.8  27 60  43 60
  curve black 30 53  35 50  40 53

fish_in_jelly
  oval sky 46 7 50 8
  blob pink 8 10  10 38  20 44  24 64  46 70  68 64  72 44  82 38  84 10  46 6
  sticks red 22 10 24 20  70 10 68 20  34 52 36 64  58 52 56 64
  poly orange 32 34  17 45  17 23
  oval orange 50 34 22 13
  stripes white 3  42 26 42 42
  eyes black 3.4  61 37
  puff white 46 71 14 6
  balls red 5.5  46 80

mussels
  blob grey 0 2  8 30  34 48  66 42  88 18  90 2
  limb navy 3 11  16 14  26 26
  limb navy 3 11  40 24  40 38
  limb navy 3 11  52 20  64 30
  limb navy 3 11  34 8  50 11
  limb navy 3 11  62 8  76 15
  limb green 5 2  4 2  -2 14  3 26  -2 36
  limb blue 5 5  -6 1  12 3  28 0  46 3  64 0  96 2

strongman
  bars peach 10  38 26 32 5  54 26 60 5
  bars black 7  22 3 34 3  58 3 70 3
  bars peach 10  30 56 4 54  4 54 4 76  62 56 88 54  88 54 88 76
  balls peach 11  19 62  73 62
  balls peach 7  6 80  86 80
  poly red 34 22  58 22  66 62  26 62
  stripes white 4  35 32 57 32  33 42 59 42  31 52 61 52
  balls peach 12  46 74
  limb black 3 3  36 72  40 68  46 71  52 68  56 72
  eyes black 1.8  42 77  50 77

submarine
  limb slate 3.5 3.5  52 46  52 62  62 63
  box slate 38 30 24 18
  poly red 10 20  -4 34  -4 6
  oval slate 52 20 46 16
  balls yellow 5.5  32 21  52 21  72 21
  dots black 1  22 28  42 32  62 32  82 28
  limb blue 7 7  -6 4  12 7  28 3  46 7  64 3  84 7  102 4

sandwich
  bars sand 15  8 8 92 8
  limb pink 6 6  2 17  24 14  48 18  72 14  98 17
  poly yellow 8 23  92 23  80 12  66 20  50 11  36 20  22 12
  bars red 6  12 24 28 24  42 24 58 24  72 24 88 24
  limb green 5 5  0 27  12 31  26 27  40 31  56 27  72 31  86 27  100 30
  blob sand 0 33  14 47  50 50  86 47  100 33  50 32
  sticks brown 24 38 32 46  46 38 54 47  68 38 76 46  60 50 60 68
  poly red 60 68  74 63  60 58
