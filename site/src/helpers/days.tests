// Days for tests to start from, and the links to them.
import ../rules/children { Bedtime }
import ../rules/day { stretch_count, stretches_per_leg }
import ../rules/diary { Diary }
import ../rules/journey { Journey, stretch_ms }
import ../rules/route
import ../rules/seating { Seating }
import ../rules/words { Land, Word }

pub const nora_in_the_middle = Seating { left: :pip, middle: :nora, right: :theo }
pub const theo_in_the_middle = Seating { left: :nora, middle: :theo, right: :pip }
pub const pip_in_the_middle = Seating { left: :nora, middle: :pip, right: :theo }

// A test's clock starts just after this, which is 9:00 on 1 March 2027.
pub const monday = Moment.from_seconds(1_803_891_600)

// A day at 9:00. One with the early bedtime can only come from a diary.
fn first_thing(seed: u32, bedtime: Bedtime) -> Journey {
  if bedtime == :late { return Journey(seed) }
  Journey.resume(Diary { ..Journey(seed).diary(Moment.epoch()), bedtime })
}

// Drives to Nan's, taking the same seats at every stop.
pub fn whole_day(seed: u32, seating: Seating, bedtime: Bedtime = :late) -> Journey {
  var journey = first_thing(seed, bedtime)
  for _ in 0..stretch_count {
    journey.drive(stretch_ms)
    journey.change_seats(seating)
    journey.leave_pumps()
  }

  journey
}

// Seed 7, with "Ferry!" called at 9:00 and at 11:30, and Nora in the middle from the first stop. It
// ends at the start of the stretch with this number, or at Nan's.
pub fn our_day(until: Int) -> Journey {
  var journey = Journey(7)
  for number in 0..until {
    if number is 0 | 10 { journey.call_out(:ferry) }
    journey.drive(stretch_ms)
    journey.change_seats(nora_in_the_middle)
    journey.leave_pumps()
  }

  journey
}

// The longest diary there is, with a word on every stretch that takes one.
pub fn busiest_day(seed: u32, bedtime: Bedtime = :late) -> Journey {
  var journey = first_thing(seed, bedtime)
  for word in Land.all.flat_map(land => route.landmarks(land)) {
    journey.call_out(word)
    journey.drive(stretch_ms)
    journey.change_seats(nora_in_the_middle)
    journey.leave_pumps()
  }

  journey
}

pub type Step =
  | drive(journey.Milliseconds)
  | drive_to_a_stop
  | call_out(Word)
  | take_hand
  | change_seats(Seating)
  | leave_pumps

pub fn after(take journey: Journey, steps: [Step]) -> Journey {
  for step in steps {
    match step {
      :drive(time) => journey.drive(time)
      :drive_to_a_stop => for _ in 0..stretches_per_leg { journey.drive(stretch_ms) }
      :call_out(word) => journey.call_out(word)
      :take_hand => journey.take_hand()
      :change_seats(seating) => journey.change_seats(seating)
      :leave_pumps => journey.leave_pumps()
    }
  }

  journey
}

// Random steps seldom get far, so these come after some legs in the breakfast seats.
pub fn any_day(seed: u32, legs: u8, steps: [Step], bedtime: Bedtime = :late) -> Journey {
  var journey = first_thing(seed, bedtime)
  for _ in 0..legs % 7 { journey = after(journey, [:leave_pumps, :drive_to_a_stop]) }
  after(journey, steps)
}

// Road 7 at 10:45, with nothing called and nobody moved.
pub fn first_stop() -> Journey { any_day(7, 1, []) }

// A quiet day with these seats from the last stop, at the start of the stretch with this number.
pub fn evening(seed: u32, seating: Seating, until: Int) -> Journey {
  var journey = after(any_day(seed, 5, []), [:change_seats(seating), :leave_pumps])
  for _ in 40..until { journey.drive(stretch_ms) }
  journey
}

pub fn link_to(journey: Journey, begun: Moment = monday) -> Text {
  "/#" + journey.diary(begun).code()
}

// What follows the # in a link to all of `our_day`, as written before a diary had a bedtime.
pub const old_code =
  "h1USdxIHP8RAcujp7D32gwZVmm46_sArDcDwjsDmiMCsnR4ABAg-oWgGpgMGVZpuOv7AKw3A5ojA8I7A"
    + "Kw3A8I7A5ojAKw3A8I7A5ojAKw3A8I7A5ojAKw3A8I7A5ojAKw3A8I7A5ojgB3gw4MDrx-Dg4ODg4ODg"
    + "4MDrx-Dg4ODg4ODg4ODg4ODg4ODg4ODg4ODg4ODg4ODg4ODg4ODg4Az"
