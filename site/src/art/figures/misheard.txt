mouse
  limb pink 4 2  12 12  -4 14  -10 30  -2 42  -8 52
  bars pink 5  26 3 36 3  54 3 64 3
  balls grey 14  82 55
  blob grey 8 12  16 38  42 46  66 44  84 38  100 24  74 12  40 5
  balls grey 16  56 54
  dots pink 10  56 54
  dots pink 8  83 56
  balls pink 4  100 25
  eyes black 3  80 31
  sticks black 90 22 80 10  92 21 90 7  88 23 74 19

cheese
  poly yellow 0 0  90 0  90 36  0 36
  poly sand 0 36  90 36  66 60
  balls orange 7  20 20  66 14
  balls orange 4  42 10  46 27  80 28

banana
  blob yellow 6 62  2 34  24 6  60 0  92 16  94 24  62 20  32 30  16 48
  bars brown 6  7 60 9 70  92 20 96 22
  curve orange 8 48  24 20  58 10  86 18
  dots brown 1.6  30 12  44 18  14 26

spider
  line grey 50 50  50 92
  line black 36 48  18 68  2 54
  line black 32 40  12 48  0 30
  line black 32 34  14 30  8 10
  line black 38 26  26 18  24 0
  line black 64 48  82 68  98 54
  line black 68 40  88 48  100 30
  line black 68 34  86 30  92 10
  line black 62 26  74 18  76 0
  burst purple 50 39 27 25
  balls red 3.5  2 54  0 30  8 10  24 0  98 54  100 30  92 10  76 0
  eyes black 4  43 43  57 43
  curve black 41 33  50 28  59 33

flower
  limb green 4 4  30 0  33 28  30 60
  blob lime 33 16  44 32  58 32  50 18
  blob lime 30 22  20 36  5 36  14 22
  balls pink 11  30 86  47 76  47 58  30 49  13 58  13 76
  balls yellow 11  30 67
  dots orange 1.5  26 70  34 70  30 63

hat
  oval slate 40 8 40 8
  poly slate 18 9  62 9  67 64  13 64
  oval grey 40 64 27 6
  poly red 18 11  62 11  63 23  17 23
  blob teal 56 20  62 44  78 58  74 34

star
  poly yellow 50 95  62 62  97 60  69 38  79 3  50 24  21 3  31 38  3 60  38 62

bee
  oval sky 32 60 13 20
  oval sky 52 62 12 19
  poly black 10 34  -6 27  10 23
  sticks black 30 12 26 0  44 10 44 -2  56 14 60 2
  oval yellow 42 29 35 21
  stripes black 7  23 16 23 42  39 12 39 46  55 14 55 44
  balls yellow 16  79 34
  sticks black 76 49 72 63  84 49 91 61
  balls red 3  72 64  92 62
  eyes black 3  74 38  85 38
  curve black 73 28  80 24  87 28

dinosaur
  limb green 12 6  44 34  52 18  46 3  56 2
  blob lime -8 52  16 44  42 54  58 60  62 80  80 86  102 78  100 69  82 68  96 60  74 56  64 34  38 24  12 32
  limb green 16 6  34 36  38 20  28 4  40 2
  limb green 5 3  62 46  74 42  77 35
  poly orange 16 44  20 56  27 48  33 61  40 53  46 66  53 57  40 51
  line black 84 68  87 64  90 68  93 64  96 68  99 65
  eyes black 3  77 77

saucer
  poly yellow 38 52  62 52  82 0  18 0
  oval sky 50 72 19 17
  balls lime 8  50 76
  eyes black 3  50 78
  oval grey 50 60 48 12
  balls red 3.5  18 60  39 57  61 57  82 60
  sticks orange 36 38 64 38  31 24 69 24  26 10 74 10

frog
  oval green 14 20 14 17
  oval green 76 20 14 17
  bars green 7  0 3 22 3  68 3 90 3
  oval lime 45 28 28 24
  oval yellow 45 20 14 14
  bars lime 7  27 26 30 3  63 26 60 3
  balls lime 10  29 66  61 66
  oval lime 45 51 31 15
  eyes black 5  29 67  61 67
  curve red 24 52  45 43  66 52

socks
  limb red 19 19  12 70  12 34  16 18  36 12
  stripes white 5  5 62 19 62  5 48 19 48  5 34 19 34
  dots yellow 8  37 12
  limb blue 19 19  52 78  54 44  60 28  80 24
  stripes yellow 5  45 70 59 70  46 56 60 56  47 42 61 42
  dots red 8  81 24

flag
  bars brown 4  2 0 2 92
  poly slate 4 88  26 93  50 86  76 91  72 68  76 45  50 40  26 47  4 43
  bars white 4  24 51 54 61  24 61 54 51
  oval white 39 74 11 10
  dots black 2.8  35 75  44 75

crown
  blob red 14 20  20 46  45 54  70 46  76 20
  poly yellow 8 0  82 0  90 50  66 26  45 60  24 26  0 50
  balls yellow 5  0 53  45 63  90 53
  balls blue 5  22 13  68 13
  balls red 7  45 16

snail
  sticks green 80 46 74 64  87 46 94 63
  blob lime -6 2  30 14  68 18  74 44  88 48  94 34  84 4  40 0
  balls orange 30  38 39
  curve brown 38 39  44 42  40 50  28 44  30 28  48 27  56 44  44 60  22 56  14 36
  eyes black 3.6  74 65  94 64
  curve black 80 34  85 30  91 34
