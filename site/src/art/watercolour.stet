// Nora's hand: a light pencil drawing, careful washes, a shadow on one side, and every brick.
import shading { Vec2, vec2 }
import ./colours { Colour, darker }
import ./geometry { point_along }
import ./hand { Hand }
import ./paper
import ./stroke { Stroke }

pub fn paint_sky(edit hand: Hand, high: Colour, low: Colour, horizon: [Vec2]) {
  top = [paper.panel_reach.low.x, paper.panel_reach.high.x].map(x => vec2(x, paper.picture_top))
  glaze(edit hand, high, top + horizon.reversed(), 1.2)

  // A glaze is strongest at its first point, so this one fades upward from the horizon.
  glaze(edit hand, low, horizon + top.reversed(), 0.9)
}

pub fn paint_land(edit hand: Hand, colour: Colour, top: [Vec2], bottom: [Vec2], is_nearest: Bool) {
  glaze(edit hand, colour, top + bottom.reversed(), if is_nearest { 1.2 } else { 0.85 })
  for _ in 0..14 {
    along = hand.between(0.08, 0.88)
    at = point_along(top, along).mix(point_along(bottom, along), hand.between(0.2, 0.85))
    sweep = vec2(hand.between(4, 13), hand.between(-0.8, 0.8))
    dab(edit hand, colour, [at, at + sweep], hand.between(1, 2.6), 0.4)
    if is_nearest { paint_tuft(edit hand, darker(colour), at) }
  }
}

fn paint_tuft(edit hand: Hand, colour: Colour, root: Vec2) {
  for blade in -1..=1 {
    tip = hand.near(root + vec2(F32(blade) * 1.5, -3), 0.7)
    dab(edit hand, colour, [root, tip], 0.6, 0.6)
  }
}

fn glaze(edit hand: Hand, colour: Colour, outline: [Vec2], pressure: F32) {
  hand.add(:colouring, Stroke { medium: :glaze, points: outline, colour: colour.paint, pressure })
}

fn dab(edit hand: Hand, colour: Colour, path: [Vec2], width: F32, pressure: F32) {
  points = hand.wobbled(path, 0.3)
  hand.add(:detail, Stroke { medium: :brush, points, colour: colour.paint, width, pressure })
}
