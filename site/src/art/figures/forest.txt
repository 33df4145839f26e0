toadstool
  limb white 20 14  38 8  38 46
  blob red 0 44  12 68  38 78  64 68  76 44  38 40
  dots white 5  18 56  38 67  58 57  38 50
  limb white 9 7  76 4  78 20
  blob red 63 20  70 31  86 31  93 18
  dots white 2.4  73 25  84 24
  sticks green 20 0 14 12  22 0 22 14  54 0 58 12

seated_toad
  bars brown 5  22 36 12 2  58 36 68 2  40 36 40 2  17 16 63 16
  oval red 40 38 32 6
  oval green 17 52 10 11
  oval green 63 52 10 11
  oval lime 40 58 23 19
  limb green 6 5  30 52  28 38  24 26
  limb green 6 5  50 52  52 38  56 26
  balls lime 8  27 86  53 86
  oval lime 40 75 26 12
  dots brown 1.8  36 56  44 58  40 48  20 76  60 76
  eyes black 4  27 87  53 87
  curve black 24 75  40 69  56 75

hare
  balls white 8  6 18
  oval sand 32 24 25 22
  bars sand 7  24 3 48 3  54 28 58 3
  limb sand 7 11  54 56  42 86
  limb sand 7 11  62 58  64 90
  stripes pink 4  51 64 43 85  62 66 64 88
  blob sand 46 50  56 61  70 57  80 44  70 37  52 38
  dots pink 2.6  79 46
  eyes black 2.8  64 51
  sticks black 72 42 86 38  71 41 80 32

hairdo
  puff orange 42 62 42 36
  limb orange 16 8  10 52  2 32  10 18  2 4
  limb orange 16 8  74 52  82 32  74 18  82 4
  poly teal 24 0  60 0  52 18  32 18
  balls peach 16  42 31
  puff orange 42 47 20 8
  curve brick 18 66  24 76  30 68  24 64
  curve brick 40 76  46 86  52 78  46 74
  poly purple 56 60  76 78  78 62  56 76
  eyes black 2.4  36 33  48 33
  curve red 36 25  42 21  48 25

fir
  box brown 27 0 8 16
  poly pine 0 14  62 14  31 52
  poly pine 7 36  55 36  31 72
  poly pine 14 58  48 58  31 94

furry_tree
  burst brown 40 12 14 14
  burst brown 40 28 13 16
  burst brick 40 62 42 34
  burst orange 40 62 30 24
  rays brown 40 62 26 40
  eyes black 4  31 66  49 66
  dots black 3  40 58
  curve black 32 54  40 50  48 54

butterfly
  blob orange 44 42  30 72  4 76  2 52  20 40
  blob orange 48 42  62 72  88 76  90 52  72 40
  blob yellow 44 38  16 36  10 14  30 8
  blob yellow 48 38  76 36  82 14  62 8
  balls blue 7  19 60  73 60
  dots red 4.5  25 22  67 22
  limb brown 8 5  46 54  46 16
  sticks black 44 62 38 80  48 62 54 80
  balls brown 7  46 59
  eyes black 1.8  43 60  49 60

flying_butter
  poly sky 26 30  14 62  -14 70  -8 58  -18 54  -6 46  -12 38  12 28
  poly sky 64 32  76 62  104 70  98 58  108 54  96 46  102 38  74 28
  oval blue 45 10 42 9
  box yellow 16 11 46 22
  poly yellow 16 33  62 33  74 42  28 42
  poly sand 62 11  74 20  74 42  62 33
  limb grey 6 3  46 40  56 64
  sticks blue 14 38 -4 54  76 40 94 54

adder
  limb sand 5 16  0 8  14 22  28 8  44 6  52 24  66 20  76 28  80 44
  line black 10 19  16 24  20 13  28 11  32 3  40 9  47 7  46 18  54 27  59 19  68 23  74 23  76 36
  line red 94 47  103 46  107 50  103 46  106 41
  oval sand 84 48 13 9
  eyes black 2.4  86 51

robot
  bars slate 8  28 22 28 6  48 22 48 6
  bars red 7  20 3 30 3  46 3 56 3
  bars slate 5  14 54 0 40  62 54 76 68  38 60 38 66
  balls red 5  -1 38  78 71
  box teal 14 20 48 42
  box white 20 32 36 24
  sticks red 30 38 30 50  24 44 36 44  42 47 52 47  42 41 52 41
  dots yellow 2.4  26 26  38 26  50 26
  box grey 22 66 32 22
  eyes black 3.4  31 79  45 79
  sticks black 30 71 46 71  38 88 38 96
  balls red 3  38 98

manor
  wall brick 14 56 7 16
  wall brick 83 56 7 16
  wall sand 0 0 104 46
  roof slate -3 46  107 46  96 62  8 62
  wall sand 36 0 32 50
  poly white 32 50  72 50  52 67
  windows sky 9 13  5 7  21 7  74 7  90 7  5 28  21 28  47.5 30  74 28  90 28
  box red 46 0 12 21
  bars white 3.5  40 2 40 48  64 2 64 48
  balls sky 3.5  52 56

spanner
  bars grey 13  14 14 58 58
  poly grey 48 60  50 76  62 86  74 84  63 72  72 63  84 74  86 62  76 50  60 48
  balls grey 14  13 13
  balls white 6.5  13 13
  stripes red 6  28 28 48 48
  poly yellow 60 8  66 0  77 0  83 9  77 18  66 18
  balls white 4  71.5 9

steam_train
  puff white 66 74 13 8
  puff white 38 80 16 9
  poly black 72 42  82 42  85 62  69 62
  balls yellow 7  52 45
  bars green 24  38 32 80 32
  stripes yellow 2  46 22 46 42  64 22 64 42
  box green 2 18 30 38
  box black -2 56 38 4
  windows yellow 16 14  9 37
  box red 0 14 98 6
  wheels black 14  20 14  51 14
  wheels black 8  80 8
  bars grey 3  20 9 51 9

pufferfish
  poly orange 12 40  -10 58  -4 40  -10 22
  burst orange 48 40 44 42
  balls yellow 32  48 40
  dots brown 2  30 54  40 62  26 40  52 66  38 50
  poly orange 44 34  28 32  36 20
  eyes black 6  62 50
  oval red 79 36 6 5
  dots black 2  80 36

foxglove
  limb green 4 2  26 0  28 50  25 94
  blob green 26 2  10 22  -4 20  8 6
  blob green 28 2  44 22  58 20  46 6
  limb pink 5 12  25 42  11 32
  limb purple 5 12  30 46  44 36
  limb purple 4 10  25 58  13 50
  limb pink 4 10  30 62  42 54
  limb pink 3 8  25 73  17 67
  limb purple 3 8  29 77  37 71
  balls pink 3  22 84  29 88  25 94

gloved_fox
  blob orange 28 22  10 20  -4 36  -2 52  14 38
  blob white -5 44  -4 62  7 46
  bars black 6  34 18 28 3  48 18 54 3
  oval orange 41 36 15 22
  box blue 27 14 28 14
  bars orange 6  50 46 72 50  32 46 48 36
  poly orange 25 72  24 94  39 80
  poly orange 44 80  58 94  58 72
  blob orange 22 68  32 81  52 81  60 70  72 63  52 55  30 57
  blob white 30 62  46 66  68 62  50 55
  balls red 11  80 53  56 36
  balls black 2.6  71 64
  eyes black 2.6  38 72  51 72
