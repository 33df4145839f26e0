building_site
  wall brick 46 0 46 24
  wall brick 46 24 20 12
  windows sky 9 10  52 7  76 7
  sticks slate 70 24 70 42  90 24 90 42  66 38 94 38
  box yellow 20 0 10 88
  girder black 10  25 0  25 76
  box yellow 0 76 102 7
  girder black 7  0 79.5  102 79.5
  line black 2 83  25 97  92 83
  sticks black 25 88 25 97  78 76 78 60  78 60 66 53  78 60 90 53
  box grey 0 66 13 10
  box orange 30 63 13 13
  windows sky 7 7  34 67
  box red 61 48 34 5
  box slate 13 0 24 6
  poly sand -6 0  12 0  3 11

crane_bird
  limb orange 4 3  38 42  40 22  37 2
  limb orange 4 3  48 42  62 27  48 19
  sticks orange 37 2 49 0  37 2 27 0  37 2 44 6
  poly navy 24 58  -4 62  6 54  -8 46  6 45  0 34  26 42
  limb sky 13 7  58 52  70 62  64 76  68 88
  blob sky 14 52  34 66  60 62  66 46  44 36  24 40
  poly blue 52 54  44 76  22 92  24 82  10 82  17 73  6 68  26 52
  poly orange 76 93  106 85  76 83
  puff red 68 98 8 5
  oval sky 70 88 10 9
  eyes black 3  72 89

traffic_jam
  box green 30 36 44 26
  poly yellow 75 34  96 34  96 46  91 56  75 56
  windows sky 10 8  79 45
  wheels black 6  42 34  85 34
  poly purple -8 30  28 30  28 40  20 42  16 52  0 52  -8 40
  windows sky 14 7  1 42
  wheels black 5  0 30  21 30
  poly red 0 5  48 5  48 16  38 18  32 29  10 29  5 18  0 17
  poly blue 52 5  102 5  102 16  92 18  86 29  62 29  57 18  52 17
  windows sky 19 8  12 18  65 18
  wheels black 6  11 5  37 5  63 5  91 5

jam_jar
  blob sky 5 46  30 44  55 46  55 60  30 66  5 60
  blob red 4 6  30 0  56 6  59 32  55 52  30 54  5 52  1 32
  poly white 8 76  52 76  62 58  50 62  41 56  30 62  19 56  10 62  -2 58
  dots red 2.4  14 69  25 66  35 71  46 67
  oval white 30 28 17 14
  blob red 22 32  38 32  30 18
  puff green 30 35 7 3
  limb grey 4 8  50 77  58 88  64 94

crossing
  poly slate 0 0  100 0  86 30  14 30
  poly white 10 2  22 2  29 28  21 28
  poly white 33 2  45 2  46 28  38 28
  poly white 56 2  68 2  63 28  55 28
  poly white 79 2  91 2  80 28  72 28
  bars white 4  2 6 2 66  96 10 96 66
  stripes black 4  2 18 2 26  2 42 2 50  96 20 96 28  96 44 96 52
  balls orange 7  2 72  96 72

zebra
  limb black 3 6  10 52  2 44  0 28
  bars white 8  17 40 14 4  28 40 29 4  54 40 53 4  63 42 67 4
  poly black 48 58  52 72  57 72  60 84  66 83  71 93  76 82
  blob white 8 50  20 60  52 59  64 74  76 85  88 76  99 62  91 55  78 63  70 44  58 31  20 32
  poly white 75 82  79 95  83 80
  stripes black 3.6  18 56 17 39  28 58 29 35  39 57 38 33  49 57 51 35  57 62 65 44  65 72 74 62
  stripes black 3  12 22 18 22  26 20 32 20  50 22 56 22  62 20 68 20  11 12 17 12  50 12 56 12
  dots black 4.2  14 3  29 3  53 3  67 3  94 61
  eyes black 2.6  81 75

school
  box white 43 52 14 16
  roof teal 40 68  60 68  50 81
  balls yellow 3.5  50 62
  wall brick 0 0 100 32
  roof slate -3 32  103 32  94 46  6 46
  wall sand 34 0 32 40
  roof sand 31 40  69 40  50 57
  balls white 5  50 43
  line black 50 47  50 43  53 43
  box green 42 0 16 22
  windows sky 10 17  5 8  19 8  71 8  85 8

shoal
  poly orange 12 62  0 72  0 52
  oval orange 26 62 17 10
  poly pink 10 34  -2 44  -2 24
  oval pink 24 34 17 10
  poly yellow 26 10  14 20  14 0
  oval yellow 40 10 17 10
  poly teal 60 40  46 56  46 24
  oval teal 78 40 24 17
  stripes blue 3  68 30 68 50  76 27 76 52
  box black 74 55 16 7
  poly black 64 64  82 70  100 64  82 59
  line yellow 98 64  100 54
  eyes black 2.8  35 64  33 36  49 12  91 43
  curve black 90 34  95 33  100 36

flats
  wall sand 36 0 34 60
  wall peach 0 0 40 92
  box slate -2 92 44 4
  box slate 40 60 32 3
  windows sky 8 9  4 78  28 78  4 62  16 62  16 46  28 46  4 30  28 30  44 46  57 30  44 14
  windows yellow 8 9  16 78  28 62  4 46  16 30  57 46  44 30  57 14
  box red 14 0 12 18
  sticks black 10 96 10 106  5 103 15 103

bat
  poly purple 44 44  24 64  -4 52  -8 24  6 32  14 18  26 28  42 16
  poly purple 56 44  76 64  104 52  108 24  94 32  86 18  74 28  58 16
  sticks black 24 64 6 32  24 64 26 28  76 64 94 32  76 64 74 28  46 10 44 0  54 10 56 0
  oval slate 50 27 12 19
  poly slate 38 54  36 74  49 60
  poly slate 62 54  64 74  51 60
  balls lilac 14  50 50
  eyes black 3  44 53  56 53
  line black 43 45  46 40  48 44  52 44  54 40  57 45

beetle_car
  blob yellow 2 10  10 34  32 52  56 50  68 34  86 28  94 10  48 7
  poly sky 22 32  40 32  40 47  30 44
  poly sky 45 32  62 32  54 45  45 47
  oval yellow 20 15 16 12
  oval yellow 75 15 16 12
  balls white 4  88 25
  bars grey 3  -2 9 4 9  91 9 98 9
  wheels black 10  20 9  75 9

beetle
  line black 22 20  12 10  14 0  6 0
  line black 40 18  38 8  42 0  34 0
  line black 58 20  66 10  64 0  72 0
  curve black 82 42  84 58  76 66
  curve black 90 40  98 54  106 56
  balls slate 16  83 29
  blob red 2 18  10 46  38 60  66 48  74 18  38 14
  dots black 6  20 34  40 47  57 31
  dots black 4  37 25
  eyes black 3.2  82 33  93 33

jet
  poly slate 46 30  36 50  44 50  64 30
  poly red 4 26  -2 54  8 54  24 30
  blob white 0 28  24 33  62 34  76 39  90 35  104 22  88 15  50 14  20 17
  stripes red 2.5  20 21 94 21
  dots blue 1.8  28 27  36 27  44 27  52 27  60 27  68 27  76 27
  poly sky 85 29  96 28  90 34  85 34
  poly grey 44 20  26 -6  36 -6  66 20
  bars blue 6  50 8 60 8  40 -1 50 -1

flying_elephant
  curve slate 10 42  0 38  -2 26
  bars grey 13  20 26 12 8  34 24 30 6  54 24 58 6  64 28 74 12
  oval grey 42 38 34 22
  poly white 44 52  40 78  18 92  20 82  6 82  13 72  2 68  26 52
  sticks blue 36 58 20 82  32 56 13 72
  limb grey 13 6  88 48  102 44  108 56  106 70
  balls grey 18  78 52
  blob pink 68 68  52 66  50 44  66 38  72 52
  limb white 4 1  86 40  93 34  100 35
  eyes black 3  84 57

police_car
  box blue 35 44 12 8
  sticks blue 41 55 41 62  32 53 27 58  50 53 55 58
  poly sky 0 8  92 8  92 22  70 28  60 44  22 44  12 28  0 26
  box white 30 9 32 19
  poly white 19 29  38 29  38 40  25 40
  poly white 43 29  64 29  58 40  43 40
  dots navy 2.4  35 20  42 16  49 20  56 16
  balls yellow 3  88 18
  wheels black 10  19 9  74 9

driving_panda
  oval white 42 38 21 18
  balls black 8  27 82  61 82
  oval white 44 66 22 19
  dots black 7  35 68  54 68
  eyes black 2.4  35 68  54 68
  dots black 3  45 59
  curve black 39 54  45 51  51 54
  limb black 11 9  30 44  46 38  64 42
  bars slate 3  70 50 66 32
  blob red 0 12  2 32  40 28  74 32  96 24  94 10  48 7
  balls yellow 3.5  92 22
  wheels black 10  20 9  74 9
