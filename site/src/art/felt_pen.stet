// Theo's hand: a black line round everything, and bright stripes of ink that darken where they
// meet.
import shading { Vec2, vec2 }
import ./colours { Colour, darker }
import ./figure { Figure, Part, rays }
import ./geometry { Rect, circle, closed, hatching }
import ./hand { Hand, Stage }
import ./paper
import ./stroke { Stroke }

const broad_nib: F32 = 2.3

pub fn draw(edit hand: Hand, figure: Figure) {
  for part in hand.freehand(figure, 0.014).parts {
    bounds = Rect.around(part.points)
    match part.role {
      :line => ink(edit hand, :outline, part.colour, part.points, 1.05, 1)
      :marking => fill(edit hand, part.colour, part.points)
      :eye => draw_eye(edit hand, bounds.centre(), bounds.size().x * 0.62)
      :wheel => draw_wheel(edit hand, part, bounds.centre(), bounds.size().x / 2)
      :window => {
        draw_shape(edit hand, part.colour, part.points)
        ink(edit hand, :detail, :blue, [bounds.at(0.3, 0.65), bounds.at(0.65, 0.3)], 0.6, 1)
      }
      :leaves | :fur => draw_shape(edit hand, part.colour, part.points)
      else => draw_shape(edit hand, part.colour, angular(part.points))
    }
  }
}

// He draws a curve as a few straight lines, as if it were made of plates.
fn angular(outline: [Vec2]) -> List<Vec2> {
  if outline.size < 16 or geometry.length(outline) < 50 { return outline }
  List.filled_by(outline.size / 2, i => outline[2 * i + i % 2])
}

fn draw_shape(edit hand: Hand, colour: Colour, outline: [Vec2]) {
  fill(edit hand, colour, outline)
  width = (geometry.length(outline) * 0.012 + 0.5).clamp(0.6, 1)
  ink(edit hand, :outline, :black, closed(outline), width, 1)
}

fn draw_eye(edit hand: Hand, centre: Vec2, radius: F32) {
  draw_shape(edit hand, :white, circle(centre, radius + 0.3))
  ink(edit hand, :detail, :black, [centre, centre + 0.1], radius, 1)
}

fn draw_wheel(edit hand: Hand, tyre: Part, centre: Vec2, radius: F32) {
  draw_shape(edit hand, tyre.colour, tyre.points)
  draw_shape(edit hand, :yellow, circle(centre, radius * 0.6))
  if radius < 3.5 { return }
  for spoke in rays(centre, 0, radius * 0.6, count: 6) {
    ink(edit hand, :detail, :black, spoke, 0.5, 1)
  }

  for tread in rays(centre, radius, radius + 0.6, count: 14) {
    ink(edit hand, :detail, :black, tread, 1, 1)
  }
}

// Every machine gets speed lines, whether or not it can move.
pub fn add_speed_lines(edit hand: Hand, frame: Rect, is_mirrored: Bool) {
  (tail, backward): (F32, F32) = if is_mirrored { (1, 1) } else { (0, -1) }
  for row in 0..3 {
    from = frame.at(tail, 0.5 + F32(row) * 0.12) + vec2(backward * 2, 0)
    ink(edit hand, :detail, :black, [from, from + vec2(backward * hand.between(5, 10), 0)], 0.7, 1)
  }
}

// He saves ink on the sky by leaving more paper between the dashes as he goes down.
pub fn paint_sky(edit hand: Hand, high: Colour, low: Colour, horizon: [Vec2]) {
  top = [vec2(0, paper.picture_top), vec2(paper.panel_width, paper.picture_top)]
  for row in hatching(top + within_panel(horizon).reversed(), 0, 2.5) {
    y = row.from.y
    colour = if y < hand.between(18, 30) { high } else { low }
    if colour == :white { continue }
    var x = row.from.x + hand.between(-4, y * 0.3)
    while x < row.to.x {
      end = min(x + hand.between(18, 50), row.to.x + hand.between(0, 4))
      ink(edit hand, :colouring, colour, [vec2(x, y), hand.near(vec2(end, y), 0.6)], broad_nib, 0.7)
      x = end + hand.between(-2, y * 0.5) + 1
    }
  }
}

pub fn paint_land(edit hand: Hand, colour: Colour, top: [Vec2], bottom: [Vec2], is_nearest: Bool) {
  outline = within_panel(top) + within_panel(bottom).reversed()
  if is_nearest {
    colour_in(edit hand, colour, outline, 0, 0.85, 0.8)
  } else {
    colour_in(edit hand, colour, outline, -0.9, 1.3, 0.45)
  }

  ink(edit hand, :outline, darker(colour), within_panel(top), 1, 1)
}

// Ink can't be faded into the next panel as paint can, so he stops at the join.
fn within_panel(path: [Vec2]) -> List<Vec2> {
  path.filter(point => 0 <= point.x <= paper.panel_width)
}

fn fill(edit hand: Hand, colour: Colour, outline: [Vec2]) {
  hand.reserve(outline)
  size = Rect.around(outline).size()
  lengthways: F32 = if size.x > size.y { 0 } else { -1.4 }
  colour_in(edit hand, colour, outline, lengthways + hand.between(-0.3, 0), 0.86, 0.8)
}

// `spacing` is in widths of the nib. He uses the pen's point for a small shape, and its side for a
// large one.
fn colour_in(
  edit hand: Hand,
  colour: Colour,
  outline: [Vec2],
  angle: F32,
  spacing: F32,
  flow: F32,
) {
  if colour == :white { return }
  nib = (geometry.length(outline) * 0.02 + 0.8).clamp(1, broad_nib)
  for span in hatching(outline, angle, nib * spacing) {
    inset = (span.to - span.from).normalize_or_zero() * (nib * 0.3)
    path = [hand.near(span.from + inset, nib * 0.2), hand.near(span.to - inset, nib * 0.2)]
    ink(edit hand, :colouring, colour, path, nib, flow * hand.between(0.85, 1))
  }
}

pub fn ink(edit hand: Hand, stage: Stage, colour: Colour, path: [Vec2], width: F32, pressure: F32) {
  points = hand.wobbled(path, 0.35)
  hand.add(stage, Stroke { medium: :felt, points, colour: colour.pen, width, pressure })
}
