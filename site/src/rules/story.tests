import ../helpers/days { nora_in_the_middle, whole_day }
import ./journey { stretch_ms }
import ./seating { at_breakfast }

test "the crane is explained from both sides" {
  trip = whole_day(1, at_breakfast)
  expect tell(trip, 1, :right) == "Theo had the right window, and saw a building site and a duck."
  expect tell(trip, 1, :middle)
    == "Pip heard “Crane!” and drew a gigantic bird. The rest came of “Blocks and blocks!” and “Rainbows!”"
}

test "when both windows are asleep, the middle has nothing new to paint" {
  trip = whole_day(1, nora_in_the_middle, bedtime: :early)
  expect tell(trip, 47, :left) == "Pip was asleep."
  expect tell(trip, 47, :middle).starts_with("Nobody called anything out, so Nora had only")
}

test "the story doesn't say that a child drew what they may never have begun" {
  trip = whole_day(1, at_breakfast)
  expect tell(trip, 43, :middle).contains("” and drew ")
  expect tell(trip, 44, :middle).contains("” and dropped off before finishing ")
}

test "the story quotes the front seat as well as the children" {
  var trip = Journey(1)
  trip.call_out(:ferry)
  trip.drive(stretch_ms)
  expect tell(trip, 1, :middle)
    .starts_with("Pip heard “Crane!” and “Ferry!” and drew a gigantic bird and a fairy.")
}

test "the first picture's story quotes all that was said on the first stretch" (seed: u32) {
  trip = Journey(seed)
  expect trip.log[0].calls.size == 4
  for call in trip.log[0].calls {
    expect tell(trip, 0, :middle).contains("“{call.phrase.text()}”")
  }
}
