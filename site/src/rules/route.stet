// The countryside. It's made from the seed alone, and this file knows nothing of who sits where.
import random { Rng }
import ./day { StretchNumber, leg_count, stretch_count, stretches_per_leg }
import ./words { Land, Livery, Sky, Word }

// The day's second landmark is always the crane.
pub const crane_stretch = 1

const sunset_stretch = 34
const stretches_per_sky = 4

pub data Sight { word: Word, livery: Livery? = none }

type Building = Sight where it.word.meant.kind == :building
type Machine = Sight where it.word.meant.kind == :machine
type Animal = Sight where it.word.meant.kind == :animal

// What one window shows. There's always a building, a machine and an animal, and one of the two
// windows has a landmark as well. `terrain` seeds the shapes of the hills, trees and clouds.
pub data View {
  landmark: Sight?,
  building: Building,
  machine: Machine,
  animal: Animal,
  terrain: Int,
}

pub data Stretch { land: Land, sky: Sky, left: View, right: View }

pub fn View.shows(self, sight: Sight) -> Bool {
  @landmark == sight or @building == sight or @machine == sight or @animal == sight
}

pub table landmarks(land: Land) -> List<Word> {
  :town      => [:crane, :jam, :zebra, :school, :flats, :beetle, :jumbo, :panda_car]
  :farms     => [:kids, :fork, :pylon, :greenhouse, :caterpillar, :jersey, :scarecrow, :horsebox]
  :river     => [:lock, :kingfisher, :viaduct, :dragonfly, :wheel, :houseboat, :humpback, :willow]
  :coast     => [:lighthouse, :ferry, :buoy, :pier, :sea_lion, :jellyfish, :mussels, :sub]
  :forest    => [:toadstool, :hare, :fir, :butterfly, :adder, :manor, :puffer, :foxgloves]
  :mountains => [:castle, :chairlift, :turbine, :chopper, :ewe, :spring, :balloon, :bulldozer]
}

table buildings(land: Land) -> List<Word> {
  :town      => [:house, :shop, :tower, :spire]
  :farms     => [:barn, :cottage, :sails, :spire]
  :river     => [:cottage, :sails, :house, :tower]
  :coast     => [:hut, :shop, :cottage, :tower]
  :forest    => [:cottage, :hut, :spire, :house]
  :mountains => [:hut, :barn, :spire, :cottage]
}

table machines(land: Land) -> List<Word> {
  :town            => [:car, :bus, :truck, :camper]
  :river or :coast => [:boat, :camper, :car, :bus]
  else             => [:tractor, :truck, :camper, :car]
}

table animals(land: Land) -> List<Word> {
  :town      => [:dog, :cat, :fox, :duck]
  :farms     => [:cow, :pig, :horse, :sheep]
  :river     => [:duck, :cow, :horse, :dog]
  :coast     => [:crab, :dog, :sheep, :cat]
  :forest    => [:stag, :fox, :pig, :horse]
  :mountains => [:sheep, :stag, :cow, :fox]
}

pub fn stretch_at(seed: u32, number: StretchNumber) -> Stretch {
  claim never panics
  claim terminates
  claim if number == 47 {
    result.left.landmark == Sight { word: :nanny }
      and result.right.landmark == Sight { word: :nanny }
  }

  (leg, step) = (number / stretches_per_leg, number % stretches_per_leg)
  land = land_of_leg(seed, leg)

  // Every stretch of a leg shuffles alike, so dealing by `step` keeps neighbours from repeating.
  var dealer = random.stream(seed, leg + 1)
  var left = deal_view(edit dealer, land, step), right = deal_view(edit dealer, land, step)
  landmark = Sight { word: deal_landmark(edit dealer, land, number) }
  is_on_left = deal(edit dealer, List.filled_by(stretches_per_leg, at => at % 2 == 0), step)

  // The car turns in at Nan's gate, so both windows see her house.
  is_last = number == stretch_count - 1
  if is_on_left or is_last { left.landmark = landmark }
  if not is_on_left or is_last { right.landmark = landmark }
  Stretch { land, sky: sky_at(seed, number), left, right }
}

// The day starts in town, and then takes in each other land once.
fn land_of_leg(seed: u32, leg: Int) -> Land {
  if leg == 0 { return :town }
  var dealer = random.stream(seed, 0)
  deal(edit dealer, Land.all.filter(land => land != :town), leg)
}

// The weather changes halfway between the changes of land, so that the two never change at once.
pub fn sky_changes_at(number: StretchNumber) -> Bool {
  number == 0 or (number + 2) % stretches_per_sky == 0
}

fn sky_at(seed: u32, number: StretchNumber) -> Sky {
  if number >= sunset_stretch + 2 * stretches_per_sky { return :night }
  if number >= sunset_stretch + stretches_per_sky { return :dusk }
  if number >= sunset_stretch { return :sunset }
  var dealer = random.stream(seed, leg_count + 1)
  deal(edit dealer, [Sky.woolly, :mackerel, :rain, :rainbow], (number + 2) / stretches_per_sky)
}

fn deal_view(edit dealer: Rng, land: Land, step: Int) -> View {
  livery = deal(edit dealer, Livery.all, step)
  building = deal(edit dealer, buildings(land), step)

  // When a building comes round for the second time, it's been painted.
  is_painted = step >= buildings(land).size and building is :house | :shop | :hut | :barn
  paint = Livery.all[(Int(livery) + 2) % Livery.all.size]
  View {
    landmark: none,
    building: Sight { word: building, livery: if is_painted { paint } else { none } },
    machine: Sight { word: deal(edit dealer, machines(land), step), livery },
    animal: Sight { word: deal(edit dealer, animals(land), step) },
    terrain: dealer.below(1000),
  }
}

fn deal_landmark(edit dealer: Rng, land: Land, number: StretchNumber) -> Word {
  if number == crane_stretch { return :crane }
  if number == stretch_count - 1 { return :nanny }
  if day.ends_leg(number) {
    return [Word.pumps, :station, :filling][number / stretches_per_leg % 3]
  }

  deal(edit dealer, landmarks(land).filter(word => word != :crane), number % stretches_per_leg)
}

// Shuffles the cards and takes one, counting round again if there are too few.
fn deal<T: Copy + Equal>(edit dealer: Rng, take cards: List<T>, position: Int) -> T {
  require cards.size > 0, position >= 0
  claim cards.has(result)

  dealer.shuffle(edit cards)
  cards[position % cards.size]
}
