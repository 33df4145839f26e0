// Which parts of the sheet are on the screen, and where. Everything is in the paper's units.
import shading { Vec2, vec2 }
import ../art/geometry { Rect, rect }
import ../art/paper { band_height, panel_width, sheet_height }
import ../rules/day { leg_count, stretches_per_leg }
import ../rules/seating { Seat }

const car_width: F32 = 84
pub const roll_width: F32 = 13
const margin: F32 = 6

// The roll and the back seat take this much of the screen's right side.
pub const roll_and_car_width: F32 = roll_width + car_width

// The screen holds at least this much. The panel that's being painted has to stay in view as it
// moves along by its own width. page/roadside.css places Nan's card by these measurements.
pub const least_size = vec2(2 * panel_width + roll_and_car_width, sheet_height + 2 * margin)

const leg_size = vec2(panel_width * stretches_per_leg, sheet_height)
const leg_gap: F32 = 28

// A part of the sheet, and what to add to a place on it to get a place on the screen.
pub data Run { part: Rect, offset: Vec2 }

pub data Framing { size: Vec2, runs: List<Run>, car: Rect? }

// How much paper has come off the roll when the car has driven this many stretches.
pub fn unrolled(distance: F32) -> F32 { (distance + 1) * panel_width }

// The back seat is on the right, and `edge` is the place on the sheet that's just leaving the roll.
pub fn Framing.in_car(aspect: F32, edge: F32) -> Framing {
  size = size_to_hold(least_size, aspect)
  car = rect(size.x - car_width, (size.y - sheet_height) / 2, car_width, sheet_height)
  shown = car.low.x - roll_width
  part = Rect {
    low: vec2(max(edge - shown, -paper.cover_width), 0),
    high: vec2(edge + roll_width / 2, sheet_height),
  }

  Framing { size, runs: [Run { part, offset: vec2(shown - edge, car.low.y) }], car }
}

// The edge at which the very start of the sheet has come into view.
pub fn first_edge(aspect: F32) -> F32 {
  Framing.in_car(aspect, 0).runs[0].offset.x - paper.cover_width - margin
}

// The sheet cut at each petrol stop, and laid out like lines of writing.
pub fn Framing.whole_day(aspect: F32) -> Framing {
  columns = if aspect > 1.2 { 2 } else { 1 }
  cell = leg_size + leg_gap
  content = cell * vec2(F32(columns), F32(leg_count / columns)) + leg_gap
  size = size_to_hold(content, aspect)
  runs = List.filled_by(leg_count, leg => {
    part = rect(F32(leg) * leg_size.x, 0, leg_size.x, leg_size.y)
    corner = (size - content) / 2 + leg_gap + cell * vec2(F32(leg % columns), F32(leg / columns))
    Run { part, offset: corner - part.low }
  })

  Framing { size, runs, car: none }
}

fn size_to_hold(content: Vec2, aspect: F32) -> Vec2 {
  vec2(aspect, 1) * max(content.y, content.x / aspect)
}

pub fn Framing.shows(self, area: Rect) -> Bool { @runs.any(run => run.part.overlaps(area)) }

// The place on the sheet that's under a place on the screen.
pub fn Framing.on_sheet(self, at: Vec2) -> Vec2? {
  at - (try @runs.first_where(run => run.part.has(at - run.offset))).offset
}

// Where a place on the sheet is on the screen, if it's in view.
pub fn Framing.on_screen(self, place: Vec2) -> Vec2? {
  place + (try @runs.first_where(run => run.part.has(place))).offset
}

pub fn seat_area(car: Rect, seat: Seat) -> Rect {
  rect(car.low.x, car.low.y + F32(Int(seat)) * band_height, car_width, band_height)
}
