import ../rules/journey { whole_day }
import ../rules/seating { Seat, Seating, at_breakfast }
import ./stroke { Medium }

// The scenery that `strokes_of` draws in a picture.
pub fn scenery_of(picture: Picture) -> List<Scattered> {
  var hand = Hand(picture.painter, picture.number)
  draw_background(edit hand, picture, layout.arrange(picture))
}

table media_of(child: Child) -> List<Medium> {
  :nora => [:wash, :glaze, :brush, :pencil]
  :theo => [:felt]
  :pip  => [:wax]
}

test "each child keeps to their own materials in every seat, all day" {
  set_time_limit(2m)
  order = each([Child.nora, :theo, :pip], [Child.theo, :pip, :nora], [Child.pip, :nora, :theo])
  trip = whole_day(3, Seating.from_order(order) else panic("someone has two seats"))
  for number, entry in trip.log {
    for seat in Seat.all {
      picture = trip.picture(number, seat) else continue
      (strokes, media) = (strokes_of(picture), media_of(entry.seating.child_in(seat)))
      expect strokes.size > 30
      expect strokes.all(mark => mark.medium == :reserve or media.has(mark.medium))
      expect strokes.all(
        mark => mark.points.size >= 2 and mark.points.all(point => point.is_finite())
      )
    }
  }
}

test "a child's last picture is unfinished, and ends in a faint line that slides down the paper" {
  child = each(Child.all)
  seat = at_breakfast.seat_of(child)
  picture =
    whole_day(1, at_breakfast).picture(child.last_stretch, seat) else panic("asleep too soon")
  (sleepy, fresh) = (strokes_of(picture), strokes_of(Picture { ..picture, number: 3 }))
  expect sleepy.size < fresh.size * 3 / 4
  last = sleep.last_made(sleepy)
  expect last.pressure * (1 - last.fade) < 0.5
  expect last.points[last.points.size - 1].y > paper.picture_bottom
}

test "the scenery that's listed is the scenery that's drawn" {
  picture = whole_day(1, at_breakfast).picture(7, each(Seat.all)) else panic("asleep too soon")
  points = strokes_of(picture).flat_map(mark => mark.points)
  expect not scenery_of(picture).is_empty()
  for item in scenery_of(picture) {
    for corner in item.figure.parts.map(part => part.points[0]) {
      expect points.any(point => (point - corner).length() < 4)
    }
  }
}
