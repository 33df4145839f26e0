// Everything that can end up on the paper, whether or not it was ever out there.
import ./children { Kind }

pub table Thing   | label: Str                       | kind: Kind | is_aloft: Bool {
  // Everyday sights
  house           | "a house"                        | :building  | false
  cottage         | "a thatched cottage"             | :building  | false
  barn            | "a barn"                         | :building  | false
  church          | "a church"                       | :building  | false
  shop            | "a corner shop"                  | :building  | false
  clock_tower     | "a clock tower"                  | :building  | false
  hut             | "a wooden hut"                   | :building  | false
  windmill        | "a windmill"                     | :building  | false
  car             | "a car"                          | :machine   | false
  bus             | "a bus"                          | :machine   | false
  truck           | "a truck"                        | :machine   | false
  tractor         | "a tractor"                      | :machine   | false
  boat            | "a tugboat"                      | :machine   | false
  camper          | "a camper van"                   | :machine   | false
  sheep           | "a sheep"                        | :animal    | false
  cow             | "a cow"                          | :animal    | false
  dog             | "a dog"                          | :animal    | false
  cat             | "a cat"                          | :animal    | false
  horse           | "a horse"                        | :animal    | false
  pig             | "a pig"                          | :animal    | false
  fox             | "a fox"                          | :animal    | false
  duck            | "a duck"                         | :animal    | false
  stag            | "a stag"                         | :animal    | false
  crab            | "a crab"                         | :animal    | false

  // What everyday sights are mistaken for
  mouse           | "a mouse"                        | :animal    | false
  cheese          | "a lump of cheese"               | :other     | false
  banana          | "a banana"                       | :other     | false
  spider          | "a spider"                       | :animal    | true
  flower          | "a flower"                       | :other     | false
  hat             | "a top hat"                      | :other     | false
  star            | "a star"                         | :other     | true
  bee             | "a bee"                          | :animal    | true
  dinosaur        | "a raptor"                       | :animal    | false
  saucer          | "a tractor beam"                 | :machine   | true
  frog            | "a frog"                         | :animal    | false
  socks           | "a pair of socks"                | :other     | false
  flag            | "a pirate flag"                  | :other     | false
  crown           | "a crown"                        | :other     | false
  snail           | "a snail"                        | :animal    | false

  // The town
  building_site   | "a building site"                | :machine   | false
  crane_bird      | "a gigantic bird"                | :animal    | false
  traffic_jam     | "a traffic jam"                  | :machine   | false
  jam_jar         | "a jar of jam"                   | :other     | false
  crossing        | "a zebra crossing"               | :other     | false
  zebra           | "a zebra"                        | :animal    | false
  school          | "a school"                       | :building  | false
  shoal           | "a school of fish"               | :animal    | true
  flats           | "a block of flats"               | :building  | false
  bat             | "a bat"                          | :animal    | true
  beetle_car      | "a round old car"                | :machine   | false
  beetle          | "a spotted beetle"               | :animal    | false
  jet             | "a jumbo jet"                    | :machine   | true
  flying_elephant | "an elephant with wings"         | :animal    | true
  police_car      | "a police car"                   | :machine   | false
  driving_panda   | "a panda at the wheel"           | :animal    | false

  // The farms
  goat            | "a young goat"                   | :animal    | false
  children        | "some children"                  | :other     | false
  signpost        | "a fork in the road"             | :other     | false
  fork            | "a sausage on a fork"            | :other     | false
  pylon           | "a pylon"                        | :machine   | false
  python          | "a python"                       | :animal    | false
  glasshouse      | "a glasshouse"                   | :building  | false
  green_house     | "a house that is green"          | :building  | false
  digger          | "a digger"                       | :machine   | false
  caterpillar     | "a caterpillar"                  | :animal    | false
  jumper          | "a woolly jumper"                | :other     | false
  scarecrow       | "a scarecrow"                    | :other     | false
  scared_crow     | "a frightened crow"              | :animal    | false
  horsebox        | "a horse's trailer"              | :machine   | false
  boxed_horse     | "a horse in a box"               | :animal    | false

  // The river
  canal_lock      | "a canal lock"                   | :machine   | false
  padlock         | "a padlock"                      | :machine   | false
  kingfisher      | "a kingfisher"                   | :animal    | false
  fishing_king    | "a king gone fishing"            | :other     | false
  viaduct         | "a viaduct"                      | :building  | false
  dragonfly       | "a dragonfly"                    | :animal    | true
  dragon          | "a flying dragon"                | :animal    | true
  watermill       | "a watermill"                    | :building  | false
  whale           | "a whale"                        | :animal    | false
  narrowboat      | "a narrowboat"                   | :machine   | false
  sailing_house   | "a house under sail"             | :building  | false
  bridge          | "a humpback bridge"              | :building  | false
  camel           | "a camel"                        | :animal    | false
  willow          | "a weeping willow"               | :other     | false
  crying_pillow   | "a pillow in tears"              | :other     | false

  // The coast
  lighthouse      | "a lighthouse"                   | :building  | false
  floating_house  | "a very light house"             | :building  | true
  ship            | "a ship"                         | :machine   | false
  fairy           | "a fairy"                        | :other     | true
  buoy            | "a buoy"                         | :machine   | false
  boy             | "a boy in a rubber ring"         | :other     | false
  pier            | "a pier"                         | :building  | false
  pear            | "a pear"                         | :other     | false
  sea_lion        | "a sea lion"                     | :animal    | false
  swimming_lion   | "a lion with a fish's tail"      | :animal    | false
  jellyfish       | "a jellyfish"                    | :animal    | false
  fish_in_jelly   | "a fish set in jelly"            | :animal    | false
  mussels         | "mussels on a rock"              | :other     | false
  strongman       | "a strongman"                    | :other     | false
  submarine       | "a submarine"                    | :machine   | false
  sandwich        | "a long sandwich"                | :other     | false

  // The forest
  toadstool       | "a toadstool"                    | :other     | false
  seated_toad     | "a toad on a stool"              | :animal    | false
  hare            | "a hare"                         | :animal    | false
  hairdo          | "a great wig of hair"            | :other     | false
  fir             | "a fir tree"                     | :other     | false
  furry_tree      | "a tree with fur"                | :animal    | false
  butterfly       | "a butterfly"                    | :animal    | true
  flying_butter   | "butter on the wing"             | :other     | true
  adder           | "an adder"                       | :animal    | false
  robot           | "a robot that does sums"         | :machine   | false
  manor           | "a manor house"                  | :building  | false
  spanner         | "a spanner"                      | :machine   | false
  steam_train     | "a steam train"                  | :machine   | false
  pufferfish      | "a pufferfish"                   | :animal    | true
  foxglove        | "a foxglove"                     | :other     | false
  gloved_fox      | "a fox in boxing gloves"         | :animal    | false

  // The mountains
  castle          | "a castle"                       | :building  | false
  parcel          | "a parcel"                       | :other     | false
  chairlift       | "a chairlift"                    | :machine   | false
  rocket_chair    | "an armchair lifting off"        | :machine   | true
  turbine         | "a wind turbine"                 | :machine   | false
  turtle          | "a turtle"                       | :animal    | false
  helicopter      | "a helicopter"                   | :machine   | true
  axe             | "an axe"                         | :other     | false
  self_portrait   | "a self-portrait"                | :other     | false
  waterfall       | "a mountain spring"              | :other     | false
  jack_in_the_box | "a jack-in-the-box"              | :machine   | false
  balloon         | "a hot-air balloon"              | :machine   | true
  baboon          | "a baboon"                       | :animal    | false
  bulldozer       | "a bulldozer"                    | :machine   | false
  dozing_bull     | "a bull having a doze"           | :animal    | false

  // The stops
  petrol_station  | "a petrol station"               | :building  | false
  pumpkin         | "a pumpkin"                      | :other     | false
  plimsoll        | "a plimsoll"                     | :other     | false
  rocket          | "a rocket for the space station" | :machine   | false
  tooth           | "a tooth with a filling"         | :other     | false
  nans_house      | "Nan's house"                    | :building  | false

  // Scenery, real and imagined
  tree            | "a tree"                         | :other     | false
  street_lamp     | "a street lamp"                  | :other     | false
  haystack        | "a haystack"                     | :other     | false
  reeds           | "some reeds"                     | :other     | false
  sail            | "a distant sail"                 | :other     | false
  toy_blocks      | "some toy blocks"                | :other     | false
  patch           | "a sewn-on patch"                | :other     | false
  bed             | "a bed"                          | :other     | false
  waving_hand     | "a waving hand"                  | :other     | false
  sandcastle      | "a sandcastle"                   | :other     | false
  foot            | "a foot"                         | :other     | false
  cloud           | "a cloud"                        | :other     | true
  rain_cloud      | "a rain cloud"                   | :other     | true
  rainbow         | "a rainbow"                      | :other     | true
  sun             | "the sun"                        | :other     | true
  moon            | "the moon"                       | :other     | true
  rooks           | "some rooks"                     | :other     | true
  fish            | "a mackerel"                     | :animal    | true
  bow             | "a ribbon bow"                   | :other     | true
  flame           | "a flame"                        | :other     | true
  milk_bottle     | "a bottle of milk"               | :other     | true
}
