import ./journey { stretch_ms, whole_day }
import ./seating { Seating }

test "a shout dies away, and then the middle child grumbles" {
  var trip = Journey(1)
  trip.drive(stretch_ms)
  expect Child.all.map(child => shout(trip, child)) == [none, "Crane!", none]
  expect mutter(trip, :pip) is none
  trip.drive(call_ms)
  expect shout(trip, :theo) is none
  expect mutter(trip, :pip) == "Where? Where?"
}

test "everyone is asleep by the time they reach Nan's" (seating: Seating, child: Child) {
  expect mutter(whole_day(1, seating), child) == "z z z"
}
