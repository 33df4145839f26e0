// Nora's hand: a light pencil drawing, careful washes, a shadow on one side, and every brick.
import shading { Vec2, vec2 }
import ./colours { Colour, darker }
import ./figure { Figure, Part }
import ./geometry { Rect, circle, closed, hatching, point_along }
import ./hand { Hand }
import ./paper
import ./stroke { Stroke }

const graphite: u32 = 0x55505a

pub fn draw(edit hand: Hand, figure: Figure) {
  for part in hand.freehand(figure, 0.007).parts {
    match part.role {
      :line => paint_line(edit hand, part)
      :marking => wash(edit hand, part.colour, part.points)
      :eye => paint_eye(edit hand, Rect.around(part.points))
      else => paint_shape(edit hand, part)
    }
  }
}

fn paint_shape(edit hand: Hand, part: Part) {
  wash(edit hand, part.colour, part.points)
  pencil(edit hand, closed(part.points), if part.role == :leaves { 0.3 } else { 0.62 })
  bounds = Rect.around(part.points)
  match part.role {
    :wall => paint_courses(edit hand, part, 0.4)
    :roof => paint_courses(edit hand, part, 0.75)
    :leaves => paint_leaves(edit hand, part)
    :window => paint_panes(edit hand, bounds)
    :wheel => wash(edit hand, :grey, circle(bounds.centre(), bounds.size().x * 0.24))
    else => paint_shadow(edit hand, part)
  }
}

fn paint_line(edit hand: Hand, part: Part) {
  pencil(edit hand, part.points, 0.45)
  dab(edit hand, part.colour, part.points, 0.95, 1)
}

fn paint_eye(edit hand: Hand, bounds: Rect) {
  radius = bounds.size().x * 0.42
  wash(edit hand, :black, circle(bounds.centre(), radius))
  hand.reserve(circle(bounds.at(0.6, 0.38), radius * 0.3))
}

// The light comes from the upper left, so a second wash goes along the lower right.
fn paint_shadow(edit hand: Hand, part: Part) {
  rows = hatching(part.points, 0.9, 1.5)
  if rows.size < 5 { return }
  colour = if part.colour == :white { Colour.lilac } else { part.colour }
  var edge = List<Vec2>(), inside = List<Vec2>()
  for row in rows {
    // Where a row crosses the shape twice, she keeps to the edge that she's been following.
    if edge.last() is some(last) and (row.to - last).length() > 6 { continue }
    edge.push(row.to)
    inside.push(row.to.mix(row.from, hand.between(0.26, 0.32)))
  }

  points = edge + inside.reversed()
  hand.add(:detail, Stroke { medium: :wash, points, colour: colour.paint, pressure: 0.42 })
}

// Picks out a share of the bricks or tiles, row by row.
fn paint_courses(edit hand: Hand, part: Part, share: F32) {
  colour = if part.colour == :white { Colour.sand } else { part.colour }
  for row, course in hatching(part.points, 0, 2.3) {
    var x = course.from.x + 0.8 + F32(row % 2) * 1.9
    while x + 2.8 < course.to.x {
      brick = [vec2(x, course.from.y), vec2(x + 2.3, course.from.y)]
      if hand.between(0, 1) < share { dab(edit hand, colour, brick, 1.4, hand.between(0.3, 0.8)) }
      x += 3.8
    }
  }
}

fn paint_leaves(edit hand: Hand, part: Part) {
  paint_shadow(edit hand, part)
  if part.colour is :white | :grey { return }
  for row in hatching(part.points, 0, 1.1) {
    at = row.from.mix(row.to, hand.between(0.1, 0.85))
    dab(edit hand, part.colour, [at, at + vec2(1.6, -0.6)], 2, 0.55)
  }
}

fn paint_panes(edit hand: Hand, frame: Rect) {
  points: List<Vec2> = [frame.low, frame.at(1, 0), frame.at(1, 0.25), frame.at(0, 0.7)]
  hand.add(:detail, Stroke { medium: :wash, points, colour: Colour.slate.paint, pressure: 0.3 })
  pencil(edit hand, [frame.at(0.5, 0), frame.at(0.5, 1)], 0.9)
  pencil(edit hand, [frame.at(0, 0.5), frame.at(1, 0.5)], 0.9)
  dab(edit hand, :slate, [frame.at(-0.1, 1.06), frame.at(1.1, 1.06)], 0.9, 0.8)
}

pub fn paint_sky(edit hand: Hand, high: Colour, low: Colour, horizon: [Vec2]) {
  top = [paper.panel_reach.low.x, paper.panel_reach.high.x].map(x => vec2(x, paper.picture_top))
  glaze(edit hand, high, top + horizon.reversed(), 1)

  // A glaze is strongest at its first point, so this one fades upward from the horizon.
  glaze(edit hand, low, horizon + top.reversed(), 0.9)
}

pub fn paint_land(edit hand: Hand, colour: Colour, top: [Vec2], bottom: [Vec2], is_nearest: Bool) {
  glaze(edit hand, colour, top + bottom.reversed(), if is_nearest { 0.95 } else { 0.65 })
  for _ in 0..14 {
    along = hand.between(0.08, 0.88)
    at = point_along(top, along).mix(point_along(bottom, along), hand.between(0.2, 0.85))
    sweep = vec2(hand.between(4, 13), hand.between(-0.8, 0.8))
    dab(edit hand, colour, [at, at + sweep], hand.between(1, 2.6), 0.4)
    if is_nearest { paint_tuft(edit hand, darker(colour), at) }
  }
}

fn paint_tuft(edit hand: Hand, colour: Colour, root: Vec2) {
  for blade in -1..=1 {
    tip = hand.near(root + vec2(F32(blade) * 1.5, -3), 0.7)
    dab(edit hand, colour, [root, tip], 0.6, 0.6)
  }
}

fn pencil(edit hand: Hand, path: [Vec2], pressure: F32) {
  points = hand.wobbled(path, 0.25)
  hand.add(:outline, Stroke { medium: :pencil, points, colour: graphite, width: 0.42, pressure })
}

fn wash(edit hand: Hand, colour: Colour, outline: [Vec2]) {
  hand.reserve(outline)
  hand.add(:colouring, Stroke { medium: :wash, points: outline, colour: colour.paint })
}

fn glaze(edit hand: Hand, colour: Colour, outline: [Vec2], pressure: F32) {
  hand.add(:colouring, Stroke { medium: :glaze, points: outline, colour: colour.paint, pressure })
}

pub fn dab(edit hand: Hand, colour: Colour, path: [Vec2], width: F32, pressure: F32) {
  points = hand.wobbled(path, 0.3)
  hand.add(:detail, Stroke { medium: :brush, points, colour: colour.paint, width, pressure })
}
