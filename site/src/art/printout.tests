import ../helpers/days { any_day, first_stop, our_day }

fn pictures_in(strip: Strip) -> List<Piece> {
  strip.pieces.filter(piece => piece.area == paper.panel_reach)
}

test "at 11:45 our day has the title, a row of eight stretches and a row of four" {
  journey = our_day(11)
  expect strips(journey).map(strip => pictures_in(strip).size) == [0, 8 * 3, 4 * 3]
  expect heading(journey, 0).map(part => copy part.1)
    == ["9:00 am", "left window: nora", "middle: pip", "right window: theo"]
  expect heading(journey, 8).map(part => copy part.1)
    == ["11:00 am", "left window: pip", "middle: nora", "right window: theo"]
}

test "a leg has no row until the car has left the stop before it" {
  expect strips(first_stop()).size == 2 and strips(any_day(7, 1, [:leave_pumps])).size == 3
}

test "a finished day has six rows, with every picture stroke for stroke, and none cut off" {
  journey = our_day(48)
  rows = strips(journey)[1..]
  expect rows.map(strip => pictures_in(strip).size) == [24, 24, 24, 24, 24, 21]
  for strip in rows {
    for piece in pictures_in(strip) {
      (number, seat) = paper.panel_at(piece.corner)
      painted = journey.picture(number, seat) else panic("that child was asleep")
      expect piece.strokes == painting.strokes_of(painted)
    }
  }

  for strip in strips(journey) {
    for piece in strip.pieces {
      placed = piece.area.moved(piece.corner)
      expect strip.part.intersection(placed) == placed
    }
  }
}

test "any heading fits its place" {
  child = each(Child.all)
  labels = Seat.all.map(seat => "{seat.label}: {child.title}".lower_ascii())
  for text in labels + List.filled_by(day.stretch_count, number => day.clock(number)) {
    points = lettered(child, text).flat_map(stroke => stroke.points)
    expect not points.is_empty() and points.all(point => heading_area.grown(-1).has(point))
  }
}
