// Pip's hand: fat wobbly lines, and scribble that doesn't stay inside them.
import shading { Vec2, vec2 }
import ./colours { Colour, darker }
import ./figure { Figure, Part }
import ./geometry { Rect, circle, closed, hatching, rect }
import ./hand { Hand, Stage }
import ./paper
import ./stroke { Stroke }

const longest_zigzag = 8

pub fn draw(edit hand: Hand, figure: Figure) {
  width = (figure.bounds().size().length() * 0.013 + 0.65).clamp(1, 2.1)
  for part in hand.freehand(figure, 0.042).parts {
    match part.role {
      :line => rub(edit hand, :detail, part.colour, part.points, width, 1)
      :marking => fill(edit hand, part.colour, part.points)
      :eye => draw_eye(edit hand, Rect.around(part.points))
      else => {
        fill(edit hand, brightened(part), part.points)
        rub(edit hand, :outline, darker(part.colour), closed(part.points), width, 1)
      }
    }
  }
}

// She has no use for dull crayons on anything large.
fn brightened(part: Part) -> Colour {
  if part.size().length() < 30 { return part.colour }
  match part.colour {
    :grey => :lilac
    :slate => :purple
    else => part.colour
  }
}

fn draw_eye(edit hand: Hand, bounds: Rect) {
  radius = bounds.size().y * hand.between(0.7, 0.95)
  white = circle(bounds.centre(), radius)
  hand.reserve(white)
  rub(edit hand, :detail, :black, closed(white), min(radius * 0.4, 1.2), 1)
  pupil = hand.near(bounds.centre(), radius * 0.2)
  rub(edit hand, :detail, :black, [pupil, pupil + 0.3], radius * 0.85, 1.5)
}

fn fill(edit hand: Hand, colour: Colour, outline: [Vec2]) {
  hand.reserve(outline)
  if colour != :white {
    scribble(edit hand, colour, outline, hand.between(-1.2, -0.5), 1, 0.82)
  }
}

// As everyone knows, the sky is a strip along the top.
pub fn paint_sky(edit hand: Hand, high: Colour, low: Colour) {
  strip = rect(-2, paper.picture_top + 2, paper.panel_width + 4, 11)
  scribble(edit hand, high, strip.corners(), hand.between(-0.2, -0.08), 1.7, 0.62)
  if low != :white {
    scribble(edit hand, low, strip.moved(vec2(0, 11)).corners(), 0.1, 2.2, 0.5)
  }
}

pub fn paint_land(edit hand: Hand, colour: Colour, top: [Vec2], bottom: [Vec2], is_nearest: Bool) {
  outline = (top + bottom.reversed()).filter(point => 0 <= point.x <= paper.panel_width)
  if is_nearest {
    scribble(edit hand, colour, outline, hand.between(-1.4, -1.1), 1.6, 0.72)
  } else {
    scribble(edit hand, colour, outline, hand.between(-0.4, -0.2), 2.8, 0.42)
    rub(edit hand, :outline, darker(colour), top, 2, 0.55)
  }
}

// The crayon goes to and fro, and only lifts to jump a gap or when her arm is tired.
fn scribble(edit hand: Hand, colour: Colour, outline: [Vec2], angle: F32, gap: F32, pressure: F32) {
  var zigzags = List<List<Vec2>>()
  for span in hatching(outline, angle, gap) {
    slip = min(0.4 + (span.to - span.from).length() * 0.06, 1.8)
    (from, to) = (hand.near(span.from, slip), hand.near(span.to, slip))
    match zigzags.find_last_where(zigzag => can_continue(zigzag, from, to)) {
      some(at) => zigzags[at].push(if zigzags[at].size % 2 == 0 { from } else { to })
      none => zigzags.push([from, to])
    }
  }

  tip = (geometry.length(outline) * 0.04 + 0.8).clamp(1, 2.8)
  for points in take zigzags {
    (width, weight) = (tip * hand.between(0.85, 1.15), pressure * hand.between(0.85, 1.1))
    hand.add(:colouring, Stroke {
      medium: :wax,
      points,
      colour: colour.crayon,
      width,
      pressure: weight,
    })
  }
}

fn can_continue(zigzag: [Vec2], from: Vec2, to: Vec2) -> Bool {
  near_end = if zigzag.size % 2 == 0 { to } else { from }
  zigzag.size < longest_zigzag and (zigzag[zigzag.size - 1] - near_end).length() < 11
}

pub fn rub(edit hand: Hand, stage: Stage, colour: Colour, path: [Vec2], width: F32, pressure: F32) {
  points = hand.wobbled(path, min(width * 0.4, 0.8))
  hand.add(stage, Stroke { medium: :wax, points, colour: colour.crayon, width, pressure })
}
