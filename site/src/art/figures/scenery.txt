tree
  limb brown 10 7  30 2  30 40
  puff green 30 54 31 28

street_lamp
  line slate 4 0  4 70  10 80  22 80
  poly yellow 14 78  30 78  27 66  17 66

haystack
  blob sand 0 0  6 30  28 48  50 30  56 0  28 -1
  sticks brown 16 8 20 26  36 10 34 30

reeds
  sticks pine 14 0 6 44  18 0 20 56  22 0 34 40  12 0 -4 24
  bars brown 6  6 42 4 54  20 52 20 66  34 38 37 50

sail
  poly white 26 14  52 14  26 64
  poly red 22 14  4 14  22 52
  poly brown 0 10  56 10  46 0  8 0

toy_blocks
  box red 0 0 24 24
  box blue 27 0 24 24
  box yellow 13 24 24 24
  poly green 11 48  39 48  25 66

patch
  poly yellow 0 4  44 0  48 40  4 44
  dots red 4  14 14  34 12  24 23  16 33  36 31
  sticks black -4 16 6 15  -3 32 7 31  41 12 51 11  42 28 52 27  18 38 19 48  32 37 33 47

bed
  bars brown 5  0 2 0 44  70 2 70 30
  oval white 15 29 12 7
  poly red 2 12  68 12  68 27  26 31  24 23  2 23

waving_hand
  bars peach 8  12 42 4 62  20 46 17 72  29 46 31 74  36 42 44 66  38 28 54 40
  oval peach 24 34 17 18
  box red 11 0 26 18
  curve blue -4 52  -8 64  -2 76

sandcastle
  poly sand 0 0  60 0  56 30  44 30  43 18  40 44  20 44  17 18  16 30  4 30
  sticks black 30 44 30 66
  poly red 30 66  46 60  30 54
  box brown 25 0 10 15

foot
  blob peach 2 4  4 30  8 58  28 58  30 32  58 20  74 14  72 1  36 2
  balls peach 7  74 17
  balls peach 5  76 9  71 4  62 3

cloud
  puff white 40 16 40 17

rain_cloud
  sticks blue 16 20 11 4  30 16 25 -4  46 16 41 2  62 20 56 -2
  puff slate 40 34 40 16

rainbow
  ribbon red 6.5  0 0  14 32  50 48  86 32  100 0
  ribbon yellow 6.5  6 0  19 28  50 42  81 28  94 0
  ribbon green 6.5  12 0  24 24  50 36  76 24  88 0
  ribbon purple 6.5  18 0  29 20  50 30  71 20  82 0

sun
  rays orange 30 30 22 32
  balls yellow 18  30 30

moon
  blob yellow 34 60  8 50  2 24  22 2  48 8  26 16  19 36

rooks
  line black 0 20  8 24  14 17  20 25  28 22
  line black 32 6  38 10  44 4  50 11  57 8
  line black 44 30  50 33  54 28  59 34  65 32

fish
  poly blue 14 16  -2 30  -2 2
  oval teal 40 16 30 14
  sticks navy 28 26 31 16  38 29 41 17  48 28 50 18
  eyes black 3.5  59 19

bow
  sticks red 30 24 20 0  30 24 42 0
  poly pink 30 26  2 44  0 12
  poly pink 30 26  58 44  60 12
  balls red 6  30 26

flame
  poly red 12 0  0 18  4 42  13 32  22 64  31 38  40 48  44 18  32 0
  blob yellow 22 2  12 12  22 36  32 12

milk_bottle
  poly white 0 0  28 0  28 38  21 52  21 62  7 62  7 52  0 38
  box red 5 62 18 6
  box sky 0 14 28 14
