import ../rules/journey { Journey, stretch_ms, whole_day }
import ../rules/picture { from_hearsay }
import ../rules/route { Sight }
import ../rules/seating { Seat, Seating, at_breakfast }
import ../rules/talk { Call }
import ../rules/words { Word }
import ./stroke { Medium }

// The scenery that `strokes_of` draws in a picture.
pub fn scenery_of(picture: Picture) -> List<Scattered> {
  var hand = Hand(picture.painter, picture.number)
  draw_background(edit hand, picture, layout.arrange(picture))
}

table media_of(child: Child) -> List<Medium> {
  :nora => [:wash, :glaze, :brush, :pencil]
  :theo => [:felt]
  :pip  => [:wax]
}

test "each child keeps to their own materials in every seat, all day" {
  set_time_limit(2m)
  order = each([Child.nora, :theo, :pip], [Child.theo, :pip, :nora], [Child.pip, :nora, :theo])
  trip = whole_day(3, Seating.from_order(order) else panic("someone has two seats"))
  for number, entry in trip.log {
    for seat in Seat.all {
      picture = trip.picture(number, seat) else continue
      (strokes, media) = (strokes_of(picture), media_of(entry.seating.child_in(seat)))
      expect strokes.size > 30
      expect strokes.all(mark => mark.medium == :reserve or media.has(mark.medium))
      expect strokes.all(
        mark => mark.points.size >= 2 and mark.points.all(point => point.is_finite())
      )
    }
  }
}

test "a child's last picture is unfinished, and ends in a faint line that slides down the paper" {
  child = each(Child.all)
  seat = at_breakfast.seat_of(child)
  picture =
    whole_day(1, at_breakfast).picture(child.last_stretch, seat) else panic("asleep too soon")
  (sleepy, fresh) = (strokes_of(picture), strokes_of(Picture { ..picture, number: 3 }))
  expect sleepy.size < fresh.size * 3 / 4
  last = sleep.last_made(sleepy)
  expect last.pressure * (1 - last.fade) < 0.5
  expect last.points[last.points.size - 1].y > paper.picture_bottom
}

test "the scenery that's listed is the scenery that's drawn" {
  picture = whole_day(1, at_breakfast).picture(7, each(Seat.all)) else panic("asleep too soon")
  points = strokes_of(picture).flat_map(mark => mark.points)
  expect not scenery_of(picture).is_empty()
  for item in scenery_of(picture) {
    for corner in item.figure.parts.map(part => part.points[0]) {
      expect points.any(point => (point - corner).length() < 4)
    }
  }
}

// A subject's strokes take the three turns of its rank. A sleepy child needn't finish them.
fn is_begun(strokes: [Stroke], rank: Int) -> Bool {
  strokes.any(mark => mark.medium != :reserve and mark.turn / 3 == rank)
}

test "until their last picture, a child gets to the second word however long the first takes" {
  set_time_limit(2m)
  painter = each(Child.all)
  for word in Word.all {
    said =
      [word, :car].map(one => Call { speaker: :front_seat, phrase: :sight(Sight { word: one }) })
    heard = from_hearsay(painter, painter.last_stretch - 1, said, said)
    expect is_begun(strokes_of(Picture { ..heard, land: :town, sky: :dusk }), 1)
  }
}

test "every word that the front seat gets in is painted, up to the last of the evening" (
  seed: u32,
  seating: Seating,
  word: Word,
) {
  set_time_limit(2m)
  var trip = Journey(seed), painted = 0
  for number in 1..48 {
    trip.call_out(word)
    trip.drive(stretch_ms)
    trip.change_seats(seating)
    trip.leave_pumps()
    if number < 41 or not trip.log[number].calls.any(call => call.speaker == :front_seat) {
      continue
    }

    picture = trip.picture(number, :middle) else panic("the word fell on sleeping ears")
    rank =
      picture.subjects.find_last_where(subject => subject.caption == word) else panic("unheard")
    expect is_begun(strokes_of(picture), rank)
    painted += 1
  }

  expect painted == seating.middle.last_stretch - 41
}
