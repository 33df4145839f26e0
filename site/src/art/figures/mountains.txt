castle
  sticks black 47 80 47 96
  poly red 47 96  62 91  47 86
  wall sand 34 36 26 26
  roof blue 30 62  64 62  47 84
  wall grey 18 0 58 38
  wall grey 0 0 20 52
  wall grey 74 0 20 52
  poly grey -3 52  23 52  23 65  17 65  17 59  13 59  13 65  7 65  7 59  3 59  3 65  -3 65
  poly grey 71 52  97 52  97 65  91 65  91 59  87 59  87 65  81 65  81 59  77 59  77 65  71 65
  poly brown 36 0  58 0  58 18  53 26  41 26  36 18
  sticks black 43 0 43 26  51 0 51 26  36 14 58 14
  windows yellow 7 11  6.5 32  80.5 32  43.5 45

parcel
  box purple 0 0 66 46
  box purple -3 46 72 11
  dots white 2.6  10 10  18 26  8 38  48 12  57 26  48 37
  box yellow 27 0 12 57
  blob yellow 33 58  18 78  8 66
  blob yellow 33 58  48 78  58 66
  balls orange 4.5  33 60

chairlift
  girder slate 8  14 0  14 66
  bars slate 4  4 66 26 70
  sticks black -6 66 104 92
  wheels black 3.5  8 72  22 75
  sticks black 46 78 46 52  84 87 84 62
  bars blue 8  53 52 53 46
  balls peach 4.5  53 60
  poly red 44 56  48 56  48 43  62 43  62 39  44 39
  poly yellow 82 66  86 66  86 53  100 53  100 49  82 49
  line blue 56 45  64 44  65 34  70 34

rocket_chair
  poly orange 6 28  13 -2  20 28
  poly orange 52 28  59 -2  66 28
  puff white 36 2 42 9
  box slate 6 26 14 8
  box slate 52 26 14 8
  blob purple 12 48  10 82  36 92  62 82  60 48
  dots yellow 2  26 78  46 78  36 68
  box purple 6 34 60 12
  bars pink 10  20 50 52 50
  bars purple 14  7 42 7 60  65 42 65 60

turbine
  poly white 38 0  48 0  45 62  41 62
  box red 36 59 16 7
  poly white 43 62  38 72  43 102  46 70
  poly white 43 62  54 61  78 42  48 56
  poly white 43 62  37 53  8 42  34 61
  balls grey 4  43 62
  box green 50 0 13 10

turtle
  bars lime 12  22 16 16 5  60 16 66 5
  poly lime 10 22  -6 16  10 15
  limb lime 11 11  70 22  82 32
  oval lime 88 37 13 10
  blob green 6 17  16 44  42 55  66 44  76 17  42 14
  poly yellow 34 26  48 26  53 36  47 46  35 46  29 36
  dots sand 5  19 27  63 27
  bars sand 5  7 16 75 16
  eyes black 2.6  89 41
  curve black 88 33  94 32  99 35

helicopter
  poly red 44 38  2 38  -2 48  -4 30  44 20
  rays black 0 40 0 9
  sticks black 54 10 50 2  76 10 80 2  62 46 62 56
  bars slate 3  40 1 94 1  18 57 106 57
  blob red 36 30  48 46  74 46  94 28  86 10  50 10
  poly sky 68 26  92 26  84 38  68 42
  windows sky 12 13  50 26
  stripes white 3  48 18 84 18

axe
  wall brown 14 0 48 24
  oval sand 38 24 24 6
  limb sand 7 9  30 54  62 66  92 86
  poly grey 28 64  42 68  46 46  56 28  40 24  24 26  32 44
  stripes red 8  35 62 37 54

waterfall
  blob grey 0 4  6 44  24 72  54 76  74 50  84 4
  puff green 16 64 14 8
  puff green 68 58 12 8
  oval blue 42 7 42 8
  limb sky 10 24  40 62  44 40  42 16
  sticks white 40 54 38 20  46 48 47 18
  puff white 42 11 22 7

jack_in_the_box
  poly yellow 10 32  -8 52  -4 56  14 32
  curve slate 32 32  44 37  20 41  44 47  20 51  44 57  22 61  34 66
  box teal 10 0 44 32
  poly red 32 27  42 16  32 5  22 16
  burst yellow 34 66 17 6
  balls peach 11  34 77
  poly purple 23 83  45 83  42 102
  balls red 2.8  34 76  43 102
  eyes black 1.6  29 80  39 80
  curve red 28 72  34 69  40 72

balloon
  sticks black 24 30 29 12  46 30 41 12
  blob red 24 29  2 58  8 86  35 98  62 86  68 58  46 29
  blob yellow 29 29  16 62  35 97  54 62  41 29
  blob blue 33 29  28 62  35 97  42 62  37 29
  wall brown 27 0 16 12
  poly orange 32 17  38 17  35 27

baboon
  limb brown 5 3  14 44  4 62  -6 56  -8 38
  balls red 10  14 38
  limb brown 12 7  24 36  26 18  20 3
  oval brown 42 40 26 16
  limb brown 10 7  56 38  58 18  62 3
  burst sand 70 58 25 25
  oval blue 72 54 13 14
  bars red 6  72 58 72 47
  eyes black 2.8  65 63  79 63
  curve black 64 44  72 40  80 44

bulldozer
  poly brown 84 0  116 0  98 22
  bars slate 4  58 38 58 56
  poly yellow 6 18  72 18  72 38  42 40  38 62  8 62
  windows sky 20 16  13 41
  sticks black 56 24 56 34  61 24 61 34  66 24 66 34
  bars slate 19  8 10 62 10
  wheels black 7  8 10  26 10  44 10  62 10
  bars orange 5  46 24 82 14
  poly grey 80 36  90 36  85 18  94 0  80 0

dozing_bull
  box brown -4 0 6 36
  box brown 98 0 6 50
  box brown 0 8 100 9
  oval white 80 26 20 10
  limb sand 7 1.5  68 52  56 58  58 70
  limb sand 7 1.5  88 52  100 58  98 70
  blob blue 2 16  8 42  34 52  62 40  70 16  36 13
  dots yellow 3  18 32  34 42  38 25  54 30
  oval brick 78 42 15 16
  oval pink 78 31 12 8
  ring yellow 78 24 4 5
  curve black 68 46  71 43  75 46
  curve black 81 46  85 43  88 46
  line navy 38 68  46 68  38 60  46 60
  line navy 20 82  32 82  20 70  32 70
