house
  wall brick 50 56 8 22
  wall brick 0 0 68 48
  roof slate -5 48  73 48  58 70  10 70
  box blue 28 0 13 22
  poly white 25 22  44 22  34 28
  windows sky 12 12  7 7  49 7  7 30  28 31  49 30
  dots yellow 1.2  38 11
  curve grey 54 80  50 84  56 88  50 93

cottage
  wall brick 14 44 9 20
  wall white 0 0 80 30
  roof sand -6 27  20 29  40 27  60 29  86 27  80 44  70 55  10 55  0 44
  poly green 33 0  47 0  47 17  44 22  36 22  33 17
  windows sky 14 11  9 10  57 10
  windows sky 10 9  35 35
  puff green 4 5 11 7
  puff green 76 6 12 8
  dots pink 2  0 6  8 8  72 8  80 9  77 3
  curve grey 18 66  14 70  19 74  12 79

barn
  wall grey 66 0 20 58
  roof slate 65 58  87 58  84 66  76 70  68 66
  poly red 0 0  66 0  66 36  54 56  33 66  12 56  0 36
  roof slate -4 34  10 59  33 71  56 59  70 34  66 34  53 55  33 65  13 55  0 34
  box white 18 0 30 28
  sticks red 18 0 48 28  18 28 48 0  33 0 33 28
  windows yellow 12 12  27 40

church
  wall sand 22 0 58 26
  roof brick 22 26  84 26  76 42  22 42
  wall sand 0 0 24 54
  roof slate -2 54  26 54  12 94
  sticks black 12 94 12 103  8 99 16 99
  poly brown 6 0  18 0  18 13  12 20  6 13
  windows blue 8 14  31 7  47 7  63 7  8 34

shop
  wall peach 0 0 70 62
  roof brick -3 62  73 62  66 73  4 73
  box pine 2 0 66 36
  windows yellow 38 18  6 6
  box red 50 0 13 25
  poly white -4 25  74 25  68 37  2 37
  stripes red 5  3 27 6 35  16 27 18 35  29 27 30 35  42 27 41 35  55 27 53 35  67 27 64 35
  windows sky 12 14  7 43  29 43  51 43
  box brown 8 0 30 7
  balls orange 3  13 9  20 9  27 9  34 9

clock_tower
  wall sand -16 0 62 24
  roof slate -19 24  49 24  42 33  -12 33
  wall brick 2 0 26 58
  box sand 0 56 30 24
  roof teal -3 80  33 80  21 92  15 106  9 92
  balls white 9  15 68
  line black 15 75  15 68  20 66
  windows sky 8 14  11 34  -11 5  33 5
  poly slate 8 0  22 0  22 14  15 21  8 14

hut
  bars brown 3  5 0 5 8  47 0 47 8
  poly teal 0 7  52 7  52 40  26 60  0 40
  stripes white 4  6 10 6 40  16 10 16 48  36 10 36 48  46 10 46 40
  roof red -6 38  26 66  58 38  53 36  26 59  -1 36
  box yellow 18 7 16 28
  windows sky 8 8  22 23  22 42
  box brown 15 0 22 6

windmill
  poly white 18 0  58 0  50 56  26 56
  roof brick 23 56  53 56  48 67  38 72  28 67
  box brown 33 0 10 16
  windows sky 7 9  34 26
  poly sand 42 64  66 88  74 80  50 57
  poly sand 34 64  10 88  18 96  41 72
  poly sand 34 56  10 32  2 40  26 63
  poly sand 42 56  66 32  58 24  35 48
  sticks brown 9 31 67 89  9 89 67 31  46 61 70 84  37 68 14 92  30 59 6 36  39 52 62 28
  balls black 3  38 60

car
  poly red 0 8  92 8  92 21  86 26  70 28  60 44  22 44  12 28  0 26
  poly sky 19 29  38 29  38 40  25 40
  poly sky 43 29  64 29  58 40  43 40
  sticks black 41 10 41 27  45 23 50 23
  balls yellow 3  88 19
  bars grey 4  -2 9 5 9  87 9 95 9
  wheels black 10  20 9  72 9

bus
  poly red 0 7  100 7  100 56  95 63  4 63  0 58
  windows sky 14 12  5 45  24 45  43 45  62 45  81 45  24 21  43 21  62 21  83 21
  stripes white 4  4 39 96 39
  box slate 5 8 12 25
  balls yellow 2.5  97 13
  wheels black 9  30 8  80 8

truck
  box slate 0 8 98 8
  box blue 0 16 68 40
  bars grey 3  71 20 71 56
  poly orange 73 14  102 14  102 30  95 46  73 46
  poly sky 79 30  98 30  93 42  79 42
  stripes white 5  8 42 60 42  8 31 42 31
  balls yellow 2.5  99 20
  wheels black 9  13 8  33 8  85 8

tractor
  bars slate 4  66 36 66 58
  poly green 10 18  84 16  84 36  46 40  42 66  12 66
  windows sky 22 20  17 42
  bars yellow 4  9 67 46 67
  sticks black 70 22 70 33  75 22 75 33  80 22 80 33
  wheels black 21  22 21
  wheels black 12  73 12

boat
  poly yellow 30 24  44 24  42 56  30 56
  stripes black 5  32 53 40 53
  box white 46 22 28 22
  windows sky 8 8  50 32  62 32
  poly red 2 24  62 22  96 32  84 5  10 5
  wheels black 4.5  24 16  44 15  64 16
  puff grey 24 66 10 6
  limb blue 5 5  -4 4  10 6  24 2  40 6  56 2  72 6  88 2  100 5

camper
  poly white 0 24  90 24  85 46  78 50  6 50  0 44
  poly orange 0 7  92 7  90 34  0 34
  windows sky 16 11  6 36  27 36  48 36
  poly sky 69 36  86 36  82 46  69 46
  box brown 14 52 24 9
  box teal 42 52 18 12
  sticks black 8 51 68 51  46 9 46 33  66 9 66 33
  balls yellow 3  88 22
  wheels black 9  19 8  73 8

sheep
  bars black 5  20 24 19 2  31 24 32 2  52 24 51 2  62 24 64 2
  puff white 2 44 7 7
  puff white 40 40 39 24
  curve grey 22 44  26 49  30 44  26 41
  curve grey 40 32  44 37  48 32  44 29
  curve grey 44 50  48 55  52 50  48 47
  oval slate 67 56 8 3.5
  oval slate 93 57 7 3.5
  blob slate 71 58  88 60  90 44  84 34  75 40
  puff white 79 62 10 6
  eyes black 2.4  77 52  85 52
  dots pink 2  83 39

cow
  limb brown 3 2  8 50  0 42  -1 24
  bars white 7  15 30 14 3  27 30 28 3  56 30 55 3  67 30 69 3
  oval pink 36 22 8 6
  blob white 6 50  38 56  72 54  74 30  42 23  10 28
  blob brown 16 52  34 54  33 40  20 36
  blob brown 46 42  60 46  64 32  50 28
  dots black 3.6  14 3  28 3  55 3  69 3
  limb sand 4 1  75 64  71 70  73 76
  limb sand 4 1  87 64  91 70  89 76
  bars brown 5  71 60 64 61  91 60 98 61
  oval white 81 54 12 14
  oval pink 82 42 11 7
  eyes black 2.4  76 57  86 57
  dots black 1.2  78 42  86 42

dog
  limb sand 7 3  14 38  4 48  4 62
  bars sand 8  17 30 13 4  28 30 29 4  52 30 51 4  62 30 66 4
  oval sand 40 34 30 14
  dots brown 7  32 38
  blob sand 58 50  66 66  80 64  86 56  97 53  94 42  72 38
  blob brown 66 65  56 60  54 44  64 46
  bars red 4  60 41 71 36
  limb pink 5 6  86 42  87 34
  balls black 3.5  96 52
  eyes black 2.6  77 56
  curve black 78 46  85 43  93 44

cat
  limb orange 8 6  18 6  2 14  4 34  -2 46
  blob orange 14 2  52 2  54 24  48 46  30 44  14 24
  bars white 7  38 16 38 3  49 16 50 3
  poly orange 26 62  27 82  40 70
  poly orange 48 70  61 82  62 62
  oval orange 44 57 20 16
  stripes brick 3  17 22 27 20  21 31 31 28  16 13 25 12  44 71 44 66
  eyes green 3.2  36 59  52 59
  dots pink 2.2  44 53
  curve black 38 48  41 47  44 50  47 47  50 48
  sticks black 32 52 18 54  32 50 19 46  56 52 70 54  56 50 69 46

horse
  limb black 5 9  10 54  1 46  0 24
  limb brown 11 5  18 44  13 22  15 3
  limb brown 10 5  27 42  26 22  30 3
  limb brown 9 5  56 42  56 22  55 3
  limb brown 9 5  63 44  74 30  70 16
  limb black 9 7  54 60  62 76  73 86
  blob brown 8 50  20 60  52 59  64 74  76 85  88 76  98 62  91 57  78 65  70 46  58 33  20 34
  poly brown 72 82  74 94  80 82
  dots black 3.2  15 2  30 2  55 2  70 15
  eyes black 2.4  81 75
  dots black 1.2  94 63

pig
  curve red 6 38  -2 40  -4 47  2 47  0 41  -8 38
  bars pink 9  20 18 19 4  32 18 33 4  54 18 53 4  65 18 67 4
  oval pink 42 33 37 22
  dots brown 4  24 40  34 27  18 29
  poly pink 60 52  60 68  72 58
  poly pink 78 58  90 67  89 50
  balls pink 18  75 42
  oval peach 81 37 9 7
  dots black 1.5  78 37  84 37
  eyes black 2.4  69 48  83 49

fox
  blob orange 24 34  10 46  -8 48  -6 32  10 25
  blob white -3 49  -16 52  -8 35
  bars black 5  28 24 24 2  37 24 38 2  58 24 57 2  66 24 71 2
  oval orange 47 30 28 12
  poly orange 64 52  64 72  76 58
  poly orange 78 58  88 71  89 52
  blob orange 62 48  72 59  88 56  92 46  104 40  86 33  70 35
  blob white 68 40  82 43  99 39  84 32  72 28
  balls black 2.5  103 41
  eyes black 2.3  76 50  86 50

duck
  bars orange 3  32 14 31 2  44 14 46 2
  poly orange 28 0  42 0  31 5
  poly orange 43 0  58 0  46 5
  blob yellow 0 48  18 40  48 42  68 38  66 18  40 10  12 18
  limb yellow 17 15  56 34  59 54
  blob orange 68 62  90 58  84 52  68 52
  balls yellow 14  59 60
  blob sand 18 33  44 35  48 24  32 19
  eyes black 2.8  63 64

stag
  bars brown 4.5  16 36 12 2  24 36 26 2  50 36 49 2  58 36 62 2
  oval white 7 48 4 6
  blob brick 8 46  22 52  50 52  60 66  70 62  64 38  50 29  16 31
  line brown 64 74  56 86  46 92  44 102
  line brown 70 74  77 86  87 92  89 102
  sticks brown 56 86 58 99  51 89 40 88  60 80 50 79  77 86 75 99  82 89 93 87
  oval brick 55 73 7 3
  blob brick 59 70  68 77  77 71  87 62  80 57  64 60
  dots white 1.6  20 45  28 42  36 46  43 42
  dots black 2.2  86 62
  eyes black 2.3  71 69

crab
  limb red 5 2  26 22  8 20  2 4
  limb red 5 2  30 16  18 12  16 0
  limb red 5 2  66 22  84 20  90 4
  limb red 5 2  62 16  74 12  76 0
  limb red 6 6  24 30  10 38  8 50
  limb red 6 6  68 30  82 38  84 50
  poly red 8 46  -3 54  -2 66  4 72  8 58  15 71  20 62  18 52
  poly red 84 46  95 54  94 66  88 72  84 58  77 71  72 62  74 52
  bars red 3  38 38 37 50  54 38 55 50
  oval red 46 26 28 17
  eyes black 3.6  37 52  55 52
  curve black 36 25  46 19  56 25
