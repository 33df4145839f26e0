// The day laid out for printing, as strips that go one below another: the title, and then each leg.
import shading { Vec2, vec2 }
import ../rules/children { Child }
import ../rules/day { stretches_per_leg }
import ../rules/journey { Journey }
import ../rules/seating { Seat, at_breakfast }
import ./cover
import ./geometry { Rect, rect }
import ./hand { Hand }
import ./lettering
import ./painting
import ./paper { panel_width }
import ./stroke { Stroke }

const leg_width: F32 = panel_width * stretches_per_leg
const margin: F32 = 25
pub const width: F32 = leg_width + 2 * margin

// A row's heading is in four parts, which lie just above the sheet.
const heading_area: Rect = rect(-4, 0, leg_width / 4, 25)
const heading_height: F32 = 13
const below_row: F32 = 15

// The strokes lie within `area`, which is measured from `corner`.
pub data Piece { strokes: List<Stroke>, area: Rect, corner: Vec2 }

// A leg's pieces are where they are on the sheet, so they have the same grain under them.
pub data Strip { part: Rect, pieces: List<Piece> }

pub fn strips(journey: Journey) -> List<Strip> {
  [title()] + List.filled_by(journey.number() / stretches_per_leg + 1, leg => row(journey, leg))
}

fn title() -> Strip {
  Strip {
    part: rect((3 * paper.cover_width - width) / 2, 0, width, paper.band_height),
    pieces: Seat.all.map(seat => Piece {
      strokes: cover.title(at_breakfast.child_in(seat)),
      area: cover.title_area,
      corner: vec2(F32(Int(seat)) * paper.cover_width, 0),
    }),
  }
}

fn row(journey: Journey, leg: Int) -> Strip {
  first = leg * stretches_per_leg
  corner = paper.panel_corner(first, :left) - vec2(0, heading_area.size().y)
  var pieces = List<Piece>()
  for i, (child, text) in heading(journey, first) {
    pieces.push(Piece {
      strokes: lettered(child, text),
      area: heading_area,
      corner: corner + vec2(F32(i) * heading_area.size().x, 0),
    })
  }

  for number in first..min(first + stretches_per_leg, journey.log.size) {
    for seat in Seat.all {
      pieces.push(Piece {
        strokes: painting.strokes_of(journey.picture(number, seat) else continue),
        area: paper.panel_reach,
        corner: paper.panel_corner(number, seat),
      })
    }
  }

  low = corner - vec2(margin, 0)
  Strip { part: Rect { low, high: vec2(low.x + width, paper.sheet_height + below_row) }, pieces }
}

// Theo writes the time, and each child writes where they sat.
fn heading(journey: Journey, first: day.StretchNumber) -> List<(Child, Text)> {
  seats = Seat.all.map(seat => {
    child = journey.log[first].seating.child_in(seat)
    (child, "{seat.label}: {child.title}".lower_ascii())
  })

  [(Child.theo, day.clock(first))] + seats
}

fn lettered(child: Child, text: Str) -> List<Stroke> {
  var hand = Hand(child, 0)
  frame = rect(0, 5, lettering.width_of(text, heading_height), heading_height)
  lettering.write(edit hand, text, frame, :black)
  cover.finished(hand.strokes)
}
