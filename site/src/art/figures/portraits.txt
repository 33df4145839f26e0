nora
  blob teal 6 0  12 22  40 29  68 22  74 0  40 -1
  poly white 28 28  40 22  52 28  49 16  40 22  31 16
  oval brown 40 55 29 28
  limb brown 11 6  15 46  11 30  14 12
  limb brown 11 6  65 46  69 30  66 12
  balls red 3.5  13 16  67 16
  oval peach 40 49 23 24
  blob brown 15 56  22 75  42 80  40 70  28 62
  blob brown 65 56  58 75  40 80  43 70  54 62
  dots pink 4  25 43  55 43
  ring brown 31 51 7 6.5
  ring brown 49 51 7 6.5

theo
  poly red 6 0  12 22  30 28  50 28  68 22  74 0
  poly yellow 42 21  33 10  39 10  37 2  47 13  41 13
  balls peach 5  15 48  65 48
  oval peach 40 49 24 24
  poly brown 15 56  12 72  22 70  24 82  34 75  41 84  47 75  58 81  59 70  68 70  65 56  56 65  46 61  38 66  26 62
  dots brick 0.9  24 44  28 42  52 42  56 44

pip
  blob yellow 10 0  16 20  40 27  64 20  70 0  40 -1
  bars blue 5  28 22 28 3  52 22 52 3
  puff orange 10 68 12 12
  puff orange 70 68 12 12
  oval peach 40 49 26 24
  puff orange 40 72 22 10
  dots pink 4.5  22 42  58 42

content
  eyes black 3.2  31 51  49 51
  curve red 33 38  40 34  47 38

shouting
  eyes black 3.6  31 52  49 52
  oval red 40 35 6 7

cross
  eyes black 3  31 50  49 50
  sticks black 25 60 36 56  55 60 44 56
  curve red 33 33  40 37  47 33

furious
  eyes black 3  31 50  49 50
  sticks black 24 62 37 55  56 62 43 55
  oval red 40 34 9 6

sleepy
  sticks black 26 52 36 52  44 52 54 52
  dots black 1.8  31 50  49 50
  oval pink 40 35 3.5 4.5

asleep
  curve black 26 51  31 48  36 51
  curve black 44 51  49 48  54 51
  curve red 36 36  40 35  44 36
