canal_lock
  box blue 0 0 100 12
  wall grey 0 6 20 38
  wall grey 80 6 20 38
  box brown 20 8 30 40
  box brown 50 8 30 40
  sticks black 20 20 80 20  20 36 80 36  22 10 48 46  78 10 52 46
  bars white 5  -6 56 47 50  106 56 53 50
  sticks black 35 52 35 62  65 52 65 62
  wheels black 6  35 66  65 66
  limb sky 4 9  50 30  50 8

padlock
  limb grey 10 10  16 44  16 68  34 84  52 68  52 44
  poly yellow 4 0  64 0  68 6  68 44  64 50  4 50  0 44  0 6
  poly black 28 10  40 10  36 28  32 28
  balls black 7  34 30
  dots orange 2.2  8 8  60 8  8 42  60 42
  poly grey 82 30  82 0  94 0  94 5  87 5  87 9  93 9  93 14  87 14  87 30
  balls grey 10  84 38
  balls white 4  84 40

kingfisher
  limb brown 6 4  6 0  22 16  70 20
  sticks red 38 30 38 19  46 30 47 20
  poly navy 26 38  6 22  16 18  34 30
  oval orange 43 46 17 19
  blob teal 40 66  22 52  17 30  36 38  44 52
  poly black 60 74  92 66  60 64
  balls teal 14  49 70
  stripes orange 4  40 66 48 67
  dots white 3.4  54 60
  eyes black 2.8  54 72

fishing_king
  oval blue 84 5 22 6
  bars black 6  16 6 12 2  30 6 35 2
  poly red 2 6  44 6  33 54  14 54
  bars white 6  4 8 42 8  14 52 33 52
  sticks brown 36 32 86 80
  line black 86 80  87 40
  limb red 8 6  28 44  36 36  44 40
  balls peach 11  24 64
  blob white 14 60  24 58  34 60  25 42
  poly yellow 13 71  35 71  38 89  30 80  24 91  18 80  10 89
  eyes black 1.8  21 66  29 66
  poly orange 87 22  80 12  94 12
  oval orange 87 31 6 11
  eyes black 1.4  88 36

viaduct
  wall brick 0 32 110 14
  poly brick 0 0  8 0  8 22  12 29  20 32  0 32
  poly brick 20 32  28 29  32 22  32 0  42 0  42 22  46 29  55 32
  poly brick 55 32  64 29  68 22  68 0  78 0  78 22  82 29  90 32
  poly brick 90 32  98 29  102 22  102 0  110 0  110 32
  box sand -2 46 114 4
  box red 14 52 26 12
  box red 42 52 26 12
  poly green 70 52  96 52  96 61  93 61  93 68  89 68  89 61  79 61  79 66  70 66
  dots yellow 2  20 59  27 59  34 59  48 59  55 59  62 59
  puff white 80 75 11 5

dragonfly
  limb teal 3 8  0 26  30 30  62 36
  limb sky 4 13  60 40  46 56  30 66
  limb lilac 4 13  66 40  66 58  60 74
  limb sky 4 13  60 32  50 16  36 4
  limb lilac 4 13  66 32  72 16  70 0
  oval blue 65 36 12 7
  dots navy 2  14 28  26 30  38 32  48 34
  balls teal 8  82 39
  eyes black 3  82 44  87 38

dragon
  limb red 16 3  30 28  10 22  -2 32  0 48
  poly orange -7 46  1 60  7 46
  bars red 8  32 20 26 5  52 20 56 5
  limb red 16 12  54 32  66 44  68 58
  oval red 42 28 23 15
  oval yellow 45 21 15 6
  poly purple 50 38  46 80  10 72  22 62  16 52  28 48  30 38
  sticks black 46 80 22 62  46 80 28 48
  poly yellow 62 68  58 82  70 70
  poly orange 88 58  102 70  101 62  116 62  105 55  112 46  98 50
  blob red 60 62  70 72  80 66  92 63  90 53  68 52
  eyes black 2.8  73 64

watermill
  wall sand 22 0 58 54
  roof brick 17 54  85 54  72 76  30 76
  windows sky 11 12  44 36  63 36  46 12
  box green 63 0 12 24
  balls brown 23  16 25
  balls sand 16  16 25
  rays black 16 25 3 27
  limb blue 7 7  -14 4  0 6  14 2  28 5  42 2

whale
  poly blue 10 36  -8 56  6 54  12 46  20 56  32 56  18 34
  blob blue 10 40  22 34  40 40  68 52  96 42  102 16  78 2  36 4  16 18
  blob sky 44 7  70 16  99 16  80 3
  blob navy 52 20  40 10  44 0  58 12
  curve teal 72 53  70 70  58 76  52 68
  curve teal 73 53  77 70  88 76  94 68
  sticks teal 72 53 73 80
  eyes black 3  80 31
  curve black 76 22  88 18  101 23

narrowboat
  bars black 4  30 32 30 44
  box green 12 14 76 19
  box red 10 32 80 3
  balls yellow 3.6  24 24  40 24  56 24  72 24
  poly navy 0 16  94 15  106 20  98 3  4 3
  line brown 4 16  2 30  10 32
  puff lime 62 39 12 5
  dots pink 2  56 41  63 42  69 40
  limb blue 5 5  -4 3  12 5  28 1  46 5  64 1  84 5  108 2

sailing_house
  bars brown 3  42 54 42 100
  poly white 45 66  78 68  45 98
  poly red 40 100  26 95  40 90
  wall peach 14 10 56 34
  roof red 8 44  76 44  42 64
  box green 36 12 12 22
  windows sky 11 11  19 25  54 25
  bars brown 3  62 28 90 6
  limb blue 11 11  -4 8  10 12  26 6  42 12  58 6  74 12  92 7

bridge
  oval blue 52 4 34 6
  poly sand 0 2  28 2  31 18  41 28  52 31  63 28  73 18  76 2  104 2  104 20  78 36  52 47  26 36  0 20
  limb brick 4 4  0 21  26 37  52 47  78 37  104 21
  sticks brown 31 18 24 22  41 28 37 35  52 31 52 40  63 28 67 35  73 18 80 22  8 10 18 10  86 10 96 10
  poly red 40 53  66 53  66 60  60 61  57 68  46 68  40 60
  wheels black 3.5  46 52  60 52

camel
  limb brown 2 5  8 48  2 40  2 28
  bars sand 6  17 38 13 3  27 38 28 3  52 38 51 3  60 38 65 3
  limb sand 14 9  60 44  76 48  80 62  80 76
  blob sand 7 44  13 62  22 74  34 57  47 74  57 60  66 44  54 31  18 31
  poly red 27 58  41 58  43 38  25 38
  dots yellow 1.8  28 40  34 40  40 40
  bars sand 4  76 82 73 87
  blob sand 74 80  84 85  98 79  97 71  78 71
  eyes black 2.4  84 79
  sticks black 90 74 97 75

willow
  limb brown 14 7  42 0  44 26  40 56
  puff lime 42 62 38 20
  limb green 7 3  26 70  8 56  2 16
  limb lime 8 3  30 62  19 46  16 10
  limb green 7 3  38 68  31 50  29 26
  limb green 7 3  58 70  76 56  82 16
  limb lime 8 3  54 62  66 46  69 10
  limb green 7 3  47 68  55 50  56 28

crying_pillow
  oval sky 46 4 40 5
  poly lilac 0 76  24 71  46 73  68 71  92 76  87 50  92 24  68 28  46 26  24 28  0 24  5 50
  stripes white 3  13 32 14 68  79 32 78 68
  eyes black 4.2  34 56  58 56
  sticks black 27 62 38 67  65 62 54 67
  curve black 37 37  46 44  55 37
  blob blue 30 50  34 39  30 35  26 39
  blob blue 63 50  67 39  63 35  59 39
  blob blue 28 24  32 14  28 10  24 14
  blob blue 66 24  70 14  66 10  62 14
