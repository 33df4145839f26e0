petrol_station
  wall sand 58 0 42 36
  roof slate 56 36  102 36  98 43  60 43
  windows sky 20 15  62 12
  box green 86 0 10 26
  bars grey 4  6 0 6 54  52 0 52 54
  box red -4 54 68 11
  stripes yellow 3  0 59 60 59
  box green 13 0 12 30
  box red 33 0 12 30
  windows white 8 7  15 19  35 19
  curve black 25 24  29 18  29 8  25 12
  curve black 45 24  49 18  49 8  45 12
  bars grey 3  88 43 88 64
  balls yellow 10  88 72
  blob red 88 79  92 70  88 66  84 70

pumpkin
  limb green 8 5  45 56  46 68  53 74
  oval orange 24 30 24 28
  oval orange 66 30 24 28
  oval orange 45 29 22 30
  curve brick 45 56  42 30  45 2
  curve green 48 62  62 68  68 62  64 58  76 62
  blob lime 42 62  30 72  18 66  28 58

plimsoll
  blob blue 2 10  2 48  20 44  40 52  58 32  92 24  98 8  50 6
  blob white 74 10  78 27  94 23  99 9
  bars white 9  3 5 97 5
  sticks yellow 40 46 50 32  36 38 52 38  48 28 62 30
  curve red 42 52  32 64  42 62  42 52  56 62  56 54  42 52
  balls white 7  18 28

rocket
  poly orange 20 16  30 -12  40 16
  poly yellow 25 16  30 0  35 16
  poly red 16 46  0 22  0 8  20 20
  poly red 44 46  60 22  60 8  40 20
  blob white 18 17  12 48  18 76  30 96  42 76  48 48  42 17
  poly red 18 77  30 99  42 77
  balls sky 8  30 58
  dots slate 1.5  20 36  27 35  34 35  41 36

tooth
  blob white 2 58  14 78  36 72  58 78  70 58  62 30  54 0  44 8  36 30  28 8  18 0  10 30
  blob grey 42 70  56 74  62 64  50 60
  eyes black 3.4  24 54  44 52
  curve red 23 43  34 37  46 42
  rays yellow 78 78 3 11

nans_house
  wall brick 54 54 9 22
  wall pink 0 0 76 46
  roof brick -5 46  81 46  66 68  10 68
  box yellow 28 0 20 30
  windows yellow 14 13  7 8  55 8  7 28  55 28
  poly purple 31 0  45 0  41 17  35 17
  bars purple 3  41 15 48 22
  puff white 38 25 6 4
  balls peach 4  38 21
  roof slate 24 30  52 30  38 40
  puff green -4 7 10 9
  puff green 80 7 10 9
  dots red 2  -7 9  0 6  78 10  84 6
