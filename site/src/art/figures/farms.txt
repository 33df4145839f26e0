goat
  limb white 6 2  12 44  4 50  4 58
  bars white 6  18 32 14 3  27 32 28 3  50 32 49 3  58 32 62 3
  blob white 8 42  22 50  50 50  60 64  70 58  64 32  48 24  16 26
  blob sand 22 48  42 48  40 34  26 34
  limb brown 5 1.5  68 70  62 84  50 85
  poly grey 76 54  78 38  85 53
  blob white 60 66  70 73  79 68  89 57  82 51  66 55
  bars sand 5  63 66 54 61
  dots black 3  14 2  28 2  49 2  62 2
  dots pink 2.2  87 57
  eyes black 2.4  73 64
  balls yellow 3.5  68 42

children
  bars blue 5  12 22 9 2  20 22 23 2
  bars peach 4  47 16 46 2  55 16 56 2  82 16 79 2  88 16 92 2
  bars peach 3.5  10 40 -2 50  22 40 33 31  46 42 34 31  56 42 69 30  80 32 70 30  90 32 101 42
  box red 8 21 16 23
  poly purple 38 15  64 15  56 46  46 46
  box green 78 15 14 20
  puff brown 16 58 12 9
  bars orange 6  42 60 38 48  60 60 64 48
  burst yellow 85 50 12 11
  balls peach 9.5  16 53  51 55  85 44
  eyes black 1.5  12 55  20 55  47 57  55 57  81 46  89 46
  curve red 12 50  16 47  20 50
  curve red 47 52  51 49  55 52
  curve red 81 41  85 38  89 41

signpost
  poly grey 26 0  62 0  58 16  92 38  74 38  44 24  16 38  -2 38  30 16
  stripes white 2  44 3 44 11  34 20 26 25  54 20 62 25  18 30 12 34  70 30 77 34
  bars brown 4  44 26 44 82
  poly yellow 46 66  76 66  84 72  76 78  46 78
  poly white 42 52  12 52  4 58  12 64  42 64
  sticks black 52 72 73 72  15 58 36 58

fork
  limb grey 11 6  34 4  34 30  34 52
  bars grey 4.5  21 58 21 96  30 58 30 96  39 58 39 96  48 58 48 96
  blob grey 19 62  34 62  50 62  46 50  34 45  22 50
  limb brick 15 15  2 74  18 82  50 82  68 73
  sticks brown 16 86 20 78  32 87 36 79  48 86 52 78

pylon
  line slate 10 0  27 50  34 100  41 50  58 0
  line slate 10 0  52 18  21 34  41 50  29 64  37 78
  line slate 58 0  16 18  47 34  27 50  39 64  31 78
  poly grey 4 54  64 54  34 62
  poly grey 9 70  59 70  34 77
  poly grey 16 85  52 85  34 91
  bars teal 3  5 52 5 47  63 52 63 47  10 68 10 63  58 68 58 63
  curve black -18 46  -6 42  5 46  34 40  63 46  74 42  86 46
  curve black -18 62  -4 58  10 62
  curve black 58 62  72 58  86 62

python
  limb green 4 17  -4 22  4 9  30 8  70 9
  limb lime 17 17  72 22  44 22  18 24
  limb green 17 16  24 38  44 36  62 37
  limb lime 15 12  50 44  38 58  44 74  60 78
  line red 82 76  94 74  99 79  94 74  98 68
  oval lime 68 78 16 11
  dots yellow 3.6  24 8  42 8  60 8  30 37  56 36
  dots pine 3.4  24 24  44 22  64 22  39 58  46 73
  eyes black 3  66 84  76 83

glasshouse
  wall brick 0 0 88 12
  poly sky 0 12  88 12  88 40  72 60  16 60  0 40
  puff green 14 22 10 10
  puff green 72 24 11 12
  dots red 2.2  11 22  18 25  68 22  76 28  75 19
  box white 36 0 16 36
  windows sky 10 18  39 14
  sticks slate 0 40 88 40  12 12 12 40  24 12 24 40  64 12 64 40  76 12 76 40
  sticks slate 14 40 25 60  29 40 35 60  44 40 44 66  59 40 53 60  74 40 63 60

green_house
  wall green 46 56 9 22
  wall green 0 0 64 46
  roof pine -6 46  70 46  32 78
  box pine 25 0 14 24
  windows lime 13 13  6 8  45 8  6 28  45 28
  puff lime 56 86 9 6
  limb green 3 4  -4 45  -4 34
  box grey 72 0 14 14
  oval green 79 14 7 2.5

digger
  bars yellow 9  46 32 66 70
  bars yellow 7  66 70 92 44
  bars grey 3  52 30 62 54
  poly slate 86 46  100 44  102 26  82 20  90 32
  poly yellow 0 20  54 20  54 38  48 58  24 58  22 38  0 38
  windows sky 17 15  28 39
  bars slate 3  8 39 8 52
  bars slate 17  6 9 54 9
  wheels black 6  6 9  22 9  38 9  54 9
  poly brown 74 0  108 0  92 14

caterpillar
  bars brown 3.5  8 10 6 0  24 14 24 0  40 28 38 12  56 24 57 8  72 12 73 0
  balls lime 10  7 16
  balls green 12  23 22
  balls lime 13  38 35
  balls green 13  56 31
  balls lime 13  72 21
  sticks purple 82 52 77 68  93 52 99 68
  balls lime 16  87 40
  dots orange 3  22 26  38 40  56 36  7 18
  eyes black 3.2  81 44  93 44
  curve black 80 35  87 30  95 35

jumper
  limb red 18 12  24 60  8 46  2 20
  limb red 18 12  66 60  82 46  88 20
  poly red 20 4  70 4  70 68  56 71  45 64  34 71  20 68
  limb yellow 5 5  34 71  45 63  56 71
  bars yellow 6  22 4 68 4  -3 15 6 14  84 14 93 15
  stripes white 9  25 42 65 42
  line blue 22 39  28 45  34 39  40 45  46 39  52 45  58 39  64 45  68 40
  dots white 2.5  30 24  45 24  60 24

scarecrow
  bars brown 4  40 0 40 40
  burst yellow 3 54 8 7
  burst yellow 77 54 8 7
  bars blue 9  34 34 30 14  46 34 50 14
  poly red 28 30  52 30  53 49  73 49  73 60  7 60  7 49  27 49
  box yellow 42 36 7 8
  balls sand 11  40 70
  poly brown 22 76  58 78  49 82  46 93  33 92  31 81
  dots black 1.7  36 71  45 71
  line black 34 65  40 63  46 65

scared_crow
  sticks orange 42 20 34 2  54 20 62 2  34 2 25 4  62 2 71 4
  poly slate 34 46  8 76  8 64  -4 64  4 54  -6 48  6 43  2 35  32 28
  poly slate 62 46  88 76  88 64  100 64  92 54  102 48  90 43  94 35  64 28
  oval slate 48 36 19 21
  burst slate 48 68 21 22
  poly yellow 40 60  48 65  56 60  48 44
  dots red 3  48 56
  eyes black 5  41 72  56 72
  sticks black 26 88 20 96  48 94 48 103  70 88 76 96
  blob sky 76 88  80 79  76 76  73 79

horsebox
  bars slate 3  70 11 98 11
  limb brown 12 10  12 38  0 52
  limb brown 12 7  0 54  -13 45
  poly brown 0 58  3 68  6 57
  eyes black 1.8  -3 54
  poly blue 6 9  76 9  80 34  76 58  64 64  6 64
  poly white 6 48  78 48  76 58  64 64  6 64
  windows sky 16 9  52 34
  sticks black 16 12 16 46  26 12 26 46
  wheels black 9  30 8  50 8

boxed_horse
  limb black 5 9  8 36  -4 38  -8 20
  bars brown 7  18 14 16 3  30 14 30 3  52 14 52 3  62 14 65 3
  limb black 8 7  42 52  48 70  60 83
  blob brown 44 46  52 70  63 82  76 74  88 60  80 54  67 62  64 46
  poly brown 59 80  61 92  68 79
  box sand 6 12 68 38
  poly sand 6 50  -6 62  22 62  30 50
  poly sand 74 50  90 44  86 36  74 42
  line red 24 20  24 40  18 33  24 40  30 33
  box white 44 20 22 13
  eyes black 2.6  69 72
