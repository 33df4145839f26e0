// Everything that can be called out, and the stock of misunderstandings.
import ./things { Thing }

// `meant` is what the caller is looking at. The other two columns are what the child in the middle
// may make of it.
pub table Word | spelling: Str    | meant: Thing    | mistaken: Thing  | also_mistaken: Thing? {
  // Everyday sights are mostly misheard.
  house        | "house"          | :house          | :mouse           | :horse
  cottage      | "cottage"        | :cottage        | :cheese          | none
  barn         | "barn"           | :barn           | :banana          | none
  spire        | "spire"          | :church         | :spider          | :flame
  shop         | "shop"           | :shop           | :ship            | :sheep
  tower        | "tower"          | :clock_tower    | :flower          | none
  hut          | "hut"            | :hut            | :hat             | none
  sails        | "sails"          | :windmill       | :snail           | :whale
  car          | "car"            | :car            | :star            | :jam_jar
  bus          | "bus"            | :bus            | :bee             | none
  truck        | "truck"          | :truck          | :duck            | none
  tractor      | "tractor"        | :tractor        | :dinosaur        | :saucer
  boat         | "boat"           | :boat           | :goat            | none
  camper       | "camper"         | :camper         | :camel           | none
  sheep        | "sheep"          | :sheep          | :ship            | none
  cow          | "cow"            | :cow            | :crown           | none
  dog          | "dog"            | :dog            | :frog            | none
  cat          | "cat"            | :cat            | :hat             | :bat
  horse        | "horse"          | :horse          | :house           | none
  pig          | "pig"            | :pig            | :hairdo          | none
  fox          | "fox"            | :fox            | :socks           | :parcel
  duck         | "duck"           | :duck           | :truck           | none
  stag         | "stag"           | :stag           | :flag            | :beetle
  crab         | "crab"           | :crab           | :car             | none

  // The town
  crane        | "crane"          | :building_site  | :crane_bird      | none
  jam          | "jam"            | :traffic_jam    | :jam_jar         | none
  zebra        | "zebra crossing" | :crossing       | :zebra           | none
  school       | "school"         | :school         | :shoal           | none
  flats        | "flats"          | :flats          | :bat             | :cat
  beetle       | "beetle"         | :beetle_car     | :beetle          | none
  jumbo        | "jumbo"          | :jet            | :flying_elephant | none
  panda_car    | "panda car"      | :police_car     | :driving_panda   | none

  // The farms
  kids         | "kids"           | :goat           | :children        | none
  fork         | "fork"           | :signpost       | :fork            | none
  pylon        | "pylon"          | :pylon          | :python          | none
  greenhouse   | "greenhouse"     | :glasshouse     | :green_house     | none
  caterpillar  | "caterpillar"    | :digger         | :caterpillar     | none
  jersey       | "jersey"         | :cow            | :jumper          | none
  scarecrow    | "scarecrow"      | :scarecrow      | :scared_crow     | none
  horsebox     | "horsebox"       | :horsebox       | :boxed_horse     | none

  // The river
  lock         | "lock"           | :canal_lock     | :padlock         | none
  kingfisher   | "kingfisher"     | :kingfisher     | :fishing_king    | none
  viaduct      | "viaduct"        | :viaduct        | :duck            | none
  dragonfly    | "dragonfly"      | :dragonfly      | :dragon          | none
  wheel        | "wheel"          | :watermill      | :whale           | none
  houseboat    | "houseboat"      | :narrowboat     | :sailing_house   | none
  humpback     | "humpback"       | :bridge         | :camel           | :whale
  willow       | "weeping willow" | :willow         | :crying_pillow   | none

  // The coast
  lighthouse   | "lighthouse"     | :lighthouse     | :floating_house  | none
  ferry        | "ferry"          | :ship           | :fairy           | none
  buoy         | "buoy"           | :buoy           | :boy             | none
  pier         | "pier"           | :pier           | :pear            | none
  sea_lion     | "sea lion"       | :sea_lion       | :swimming_lion   | none
  jellyfish    | "jellyfish"      | :jellyfish      | :fish_in_jelly   | none
  mussels      | "mussels"        | :mussels        | :strongman       | none
  sub          | "sub"            | :submarine      | :sandwich        | none

  // The forest
  toadstool    | "toadstool"      | :toadstool      | :seated_toad     | none
  hare         | "hare"           | :hare           | :hairdo          | none
  fir          | "fir tree"       | :fir            | :furry_tree      | none
  butterfly    | "butterfly"      | :butterfly      | :flying_butter   | none
  adder        | "adder"          | :adder          | :robot           | none
  manor        | "manor"          | :manor          | :spanner         | :banana
  puffer       | "puffer"         | :steam_train    | :pufferfish      | none
  foxgloves    | "foxgloves"      | :foxglove       | :gloved_fox      | none

  // The mountains
  castle       | "castle"         | :castle         | :parcel          | none
  chairlift    | "chairlift"      | :chairlift      | :rocket_chair    | none
  turbine      | "turbine"        | :turbine        | :turtle          | none
  chopper      | "chopper"        | :helicopter     | :axe             | none
  ewe          | "ewe"            | :sheep          | :self_portrait   | none
  spring       | "spring"         | :waterfall      | :jack_in_the_box | none
  balloon      | "balloon"        | :balloon        | :baboon          | none
  bulldozer    | "bulldozer"      | :bulldozer      | :dozing_bull     | none

  // The stops
  pumps        | "pumps"          | :petrol_station | :pumpkin         | :plimsoll
  station      | "station"        | :petrol_station | :rocket          | :steam_train
  filling      | "filling up"     | :petrol_station | :tooth           | :sandwich
  nanny        | "nanny"          | :nans_house     | :goat            | none
}

// The child in the middle never gets it right.
claim every word: Word {
  word.mistaken != word.meant and word.also_mistaken != word.meant
}

// The kinds of country that the road passes through, and what someone says on entering each.
pub table Land | whereabouts: Str   | remark: Str {
  town         | "in town"          | "Blocks and blocks!"
  farms        | "among the farms"  | "It's all patchwork!"
  river        | "by the river"     | "I can see the river bed!"
  coast        | "along the coast"  | "Big waves!"
  forest       | "in the forest"    | "Beeches everywhere!"
  mountains    | "in the mountains" | "Foothills!"
}

pub table Sky | remark: Str {
  woolly      | "Woolly clouds!"
  mackerel    | "A mackerel sky!"
  rain        | "It's raining cats and dogs!"
  rainbow     | "Rainbows!"
  sunset      | "The sky's on fire!"
  dusk        | "Dusk!"
  night       | "The Milky Way!"
}

// Everyday machines and some buildings come in these colours, and a child says which.
pub type Livery = red | blue | green | yellow | orange | purple
