import ../helpers/days { whole_day }
import ./journey { stretch_ms }
import ./picture { Picture }
import ./seating { Seating }

test "a shout dies away, and then the middle child grumbles" {
  var trip = Journey(1)
  trip.drive(stretch_ms)
  expect Child.all.map(child => shout(trip, child)) == [none, "Crane!", none]
  expect mutter(trip, :pip) is none
  trip.drive(call_ms)
  expect shout(trip, :theo) is none
  expect mutter(trip, :pip) == "Where? Where?"
}

test "everyone is asleep by the time they reach Nan's" (seating: Seating, child: Child) {
  expect mutter(whole_day(1, seating, bedtime: each(:early, :late)), child) == "z z z"
}

test "a remark on the weather shares its bubble with a shout" {
  var trip = Journey(1)
  for _ in 0..2 { trip.drive(stretch_ms) }
  expect Child.all.map(child => bubble(trip, child, false))
    == ["A mackerel sky! House!", "Jam!", none]
}

fn bubbles(trip: Journey) -> Text {
  Child.all.filter_map(child => bubble(trip, child, false)).join(" ").lower_ascii()
}

// Worked out from the picture, and not from the calls.
fn words_behind(painted: Picture) -> List<Text> {
  painted.subjects.map(subject => {
    spelling = (subject.caption else panic("a subject has no word")).spelling
    if subject.livery is some(livery) { "{livery.name} {spelling}!" } else { "{spelling}!" }
  })
}

test "all that the middle child paints has been in a bubble for five seconds" (
  seed: u32,
  seating: Seating,
) {
  var trip = Journey(seed), shown_today = ""
  for number in 0..day.stretch_count {
    shown = bubbles(trip)
    shown_today += shown
    trip.drive(5000)
    expect bubbles(trip) == shown
    if trip.picture(number, :middle) is some(painted) {
      expect words_behind(painted).all(words => shown.contains(words))
      expect painted.land is some(land) and shown_today.contains(land.remark.lower_ascii())
      expect painted.sky is some(sky) and shown_today.contains(sky.remark.lower_ascii())
    }

    trip.drive(stretch_ms - 5000)
    trip.change_seats(seating)
    trip.leave_pumps()
  }
}
