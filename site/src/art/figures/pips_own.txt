pips_rooks
  poly black 30 22  -4 30  1 20  -4 10  30 14
  poly black 60 22  56 46  48 40  40 47  35 39  22 43  36 20
  poly black 60 16  50 -2  45 4  37 -1  35 6  27 5  38 18
  oval black 48 18 27 10
  balls black 12  76 24
  poly grey 83 28  98 21  82 17
  eyes black 3.6  76 27

pips_mussels
  blob grey 2 2  8 15  48 19  88 15  94 2
  blob navy 28 10  10 30  0 60  10 76  26 68  31 38
  curve sky 7 58  16 64  25 58
  curve sky 12 42  20 47  27 42
  blob navy 68 10  65 38  72 68  88 75  96 58  86 30
  curve sky 72 57  82 63  90 56
  curve sky 69 41  77 46  85 40
  blob purple 48 8  36 36  32 68  46 88  62 72  60 36
  curve pink 37 67  47 74  58 68
  curve pink 39 50  48 56  57 50
  limb blue 5 5  -2 1  14 3  30 0  48 3  66 0  98 2

pips_shoal
  poly orange 20 12  0 24  0 0
  oval orange 50 12 36 12
  poly pink 22 37  2 49  2 25
  oval pink 52 37 36 12
  poly teal 28 63  6 77  6 50
  oval teal 62 63 40 14
  stripes blue 3  46 53 46 73  56 52 56 74
  box black 72 75 16 7
  poly black 62 84  80 90  98 84  80 79
  line yellow 96 84  98 74
  eyes black 3  73 14  75 39  87 66

pips_fishing_king
  oval blue 80 5 24 6
  bars black 6  16 6 12 2  30 6 35 2
  poly red 2 6  44 6  33 54  14 54
  bars white 6  4 8 42 8  14 52 33 52
  line brown 36 32  56 84  80 91
  line black 80 91  80 78
  limb red 8 6  28 44  36 36  42 42
  balls peach 11  24 64
  blob white 14 60  24 58  34 60  25 42
  poly yellow 13 71  35 71  38 89  30 80  24 91  18 80  10 89
  eyes black 1.8  21 66  29 66
  poly orange 80 30  63 8  97 8
  oval orange 80 52 19 29
  stripes yellow 3  65 46 95 46  69 36 91 36
  eyes black 3.6  84 68

pips_horsebox
  limb black 7 3  12 60  2 52  0 34
  oval brown 42 52 33 17
  limb brown 21 14  64 54  74 80
  poly brown 68 84  70 98  78 87
  limb brown 17 11  76 82  98 68
  limb black 5 5  56 66  61 78  68 88
  eyes black 2.8  81 81
  bars slate 3  74 12 102 12
  poly blue 8 9  78 9  82 26  78 42  8 42
  box white 8 34 70 8
  windows sky 14 9  60 21
  sticks black 17 12 17 32  26 12 26 32
  wheels black 9  32 8  52 8

pips_fish_in_jelly
  oval sky 50 7 48 8
  blob pink 14 10  16 38  25 46  29 66  50 72  71 66  75 46  84 38  86 10  50 6
  sticks red 28 9 29 17  72 9 71 17  39 56 41 66  61 56 59 66
  poly orange 24 36  0 54  0 18
  oval orange 60 36 42 17
  stripes white 3  42 24 42 48  56 22 56 50
  eyes black 4.2  86 40
  puff white 50 73 14 6
  balls red 5.5  50 82
