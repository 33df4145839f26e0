import ./journey { Journey, stretch_ms }
import ./seating { Seat }
import ./story

pub const pip_by_the_window = Seating { left: :pip, middle: :nora, right: :theo }
pub const monday = Moment.from_seconds(1_803_891_600)

// Seed 7, with "Ferry!" called at 9:00 and at 11:30, and Nora in the middle from the first stop. It
// ends at the start of the stretch with this number, or at Nan's.
pub fn our_day(until: Int) -> Journey {
  var journey = Journey(7)
  for number in 0..until {
    if number is 0 | 10 { journey.call_out(:ferry) }
    journey.drive(stretch_ms)
    journey.change_seats(pip_by_the_window)
    journey.leave_pumps()
  }

  journey
}

pub type Step =
  | drive(journey.Milliseconds)
  | drive_to_a_stop
  | call_out(Word)
  | take_hand
  | change_seats(Seating)
  | leave_pumps

pub fn after(take journey: Journey, steps: [Step]) -> Journey {
  for step in steps {
    match step {
      :drive(time) => journey.drive(time)
      :drive_to_a_stop => for _ in 0..stretches_per_leg { journey.drive(stretch_ms) }
      :call_out(word) => journey.call_out(word)
      :take_hand => journey.take_hand()
      :change_seats(seating) => journey.change_seats(seating)
      :leave_pumps => journey.leave_pumps()
    }
  }

  journey
}

// Random steps seldom get far, so these come after some legs in the breakfast seats.
pub fn any_day(seed: u32, legs: u8, steps: [Step]) -> Journey {
  var journey = Journey(seed)
  for _ in 0..legs % 7 { journey = after(journey, [:leave_pumps, :drive_to_a_stop]) }
  after(journey, steps)
}

fn stories(journey: Journey) -> List<Text> {
  List.filled_by(journey.log.size * 3, i => story.tell(journey, i / 3, Seat.all[i % 3]))
}

test "our day comes back at the start of 11:30, with its word still waiting" {
  diary = after(our_day(10), [:call_out(:ferry), :drive(6000)]).diary(monday)
  var back = Journey.resume(diary)
  expect back.distance() == 10 and back.seating == pip_by_the_window and back.prompt() == :ferry
  expect story.tell(back, 1, :middle)
    .starts_with("Pip heard “Crane!” and “Ferry!” and drew a gigantic bird and a fairy.")
  back.drive(stretch_ms)
  expect story.tell(back, 11, :middle)
    .starts_with("Nora heard “Castle!” and “Ferry!” and drew a parcel and a fairy.")
}

test "any day comes back story for story, and goes on as it would have" (
  seed: u32,
  legs: u8,
  steps: List<Step>,
) {
  journey = any_day(seed, legs, steps)
  back = Journey.resume(journey.diary(monday))
  expect stories(back) == stories(journey) and back.is_in_hand == journey.is_in_hand
  onward = [Step.drive_to_a_stop, :leave_pumps]
  expect after(back, onward).log == after(journey, onward).log
}

test "a day follows its own past, whatever is done" (
  legs: u8,
  steps: List<Step>,
  more: List<Step>,
) {
  journey = any_day(7, legs, steps)
  expect after(journey, more).diary(monday).follows(journey.diary(monday))
}

test "a day doesn't follow its future, another painting or another day" {
  ours = our_day(12).diary(monday)
  expect not our_day(11).diary(monday).follows(ours)
  expect not our_day(47).diary(monday).follows(our_day(48).diary(monday))
  expect not our_day(13).diary(monday + 1ms).follows(ours)
  expect not Diary { ..ours, seed: 8 }.follows(ours)
  expect not after(our_day(10), [:drive_to_a_stop]).diary(monday).follows(ours)
  expect not after(our_day(7), [:drive_to_a_stop, :leave_pumps])
    .diary(monday)
    .follows(our_day(8).diary(monday))
}
