// Theo's hand: a black line round everything, and bright stripes of ink that darken where they
// meet.
import shading { Vec2, vec2 }
import ./colours { Colour, darker }
import ./geometry { hatching }
import ./hand { Hand, Stage }
import ./paper
import ./stroke { Stroke }

const broad_nib: F32 = 2.3

// He saves ink on the sky by leaving more paper between the dashes as he goes down.
pub fn paint_sky(edit hand: Hand, high: Colour, low: Colour, horizon: [Vec2]) {
  top = [vec2(0, paper.picture_top), vec2(paper.panel_width, paper.picture_top)]
  for row in hatching(top + within_panel(horizon).reversed(), 0, 2.5) {
    y = row.from.y
    colour = if y < hand.between(18, 30) { high } else { low }
    if colour == :white { continue }
    var x = row.from.x + hand.between(-4, y * 0.3)
    while x < row.to.x {
      end = min(x + hand.between(18, 50), row.to.x + hand.between(0, 4))
      ink(edit hand, :colouring, colour, [vec2(x, y), hand.near(vec2(end, y), 0.6)], broad_nib, 0.7)
      x = end + hand.between(-2, y * 0.5) + 1
    }
  }
}

pub fn paint_land(edit hand: Hand, colour: Colour, top: [Vec2], bottom: [Vec2], is_nearest: Bool) {
  outline = within_panel(top) + within_panel(bottom).reversed()
  if is_nearest {
    colour_in(edit hand, colour, outline, 0, 2, 0.8)
  } else {
    colour_in(edit hand, colour, outline, -0.9, 3, 0.6)
  }

  ink(edit hand, :outline, darker(colour), within_panel(top), 1, 1)
}

// Ink can't be faded into the next panel as paint can, so he stops at the join.
fn within_panel(path: [Vec2]) -> List<Vec2> {
  path.filter(point => 0 <= point.x <= paper.panel_width)
}

fn colour_in(edit hand: Hand, colour: Colour, outline: [Vec2], angle: F32, gap: F32, flow: F32) {
  if colour == :white { return }
  for span in hatching(outline, angle, gap) {
    inset = (span.to - span.from).normalize_or_zero() * 0.7
    path = [hand.near(span.from + inset, 0.35), hand.near(span.to - inset, 0.35)]
    ink(edit hand, :colouring, colour, path, broad_nib, flow * hand.between(0.85, 1))
  }
}

fn ink(edit hand: Hand, stage: Stage, colour: Colour, path: [Vec2], width: F32, pressure: F32) {
  points = hand.wobbled(path, 0.35)
  hand.add(stage, Stroke { medium: :felt, points, colour: colour.pen, width, pressure })
}
