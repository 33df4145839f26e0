// A child's hand, which collects the strokes of one picture. What's to be drawn is the same for all
// three, and each has a module that says how it comes out.
import random { Rng }
import shading { Vec2, mix, noise, vec2 }
import ../rules/children { Child }
import ./colours { Colour }
import ./crayon
import ./felt_pen
import ./figure { Figure }
import ./geometry
import ./stroke { Stroke, is_material_of }
import ./watercolour

// Each thing is outlined all over, then coloured in, and then given its details.
pub type Stage = outline | colouring | detail

pub type Hand {
  pub readonly child: Child,
  pub readonly strokes: List<Stroke> = [],
  rng: Rng,
  place_in_order: Int = 0,
}
  claim every stroke in @strokes { is_material_of(@child, stroke.medium) }

pub fn Hand.new(child: Child, seed: Int) -> Hand {
  Hand { child, rng: random.stream(seed, Int(child)) }
}

// What's drawn from now on goes in front, but is made after all that has a lower place.
pub fn Hand.begin(edit self, place_in_order: Int) { @place_in_order = place_in_order }

pub fn Hand.add(edit self, stage: Stage, take stroke: Stroke) {
  // This isn't a `require`, since a call that broke one would be hidden from the callers' claims.
  if not is_material_of(@child, stroke.medium) { panic("that's another child's") }
  stroke.turn = @place_in_order * Stage.all.size + Int(stage)
  @strokes.push(stroke)
}

pub fn Hand.between(edit self, low: F32, high: F32) -> F32 { mix(low, high, F32(@rng.float())) }

pub fn Hand.near(edit self, point: Vec2, reach: F32) -> Vec2 {
  x = @between(-reach, reach)
  point + vec2(x, @between(-reach, reach))
}

// The path as it comes out in a moving car, up to `reach` from where it was meant to be.
pub fn Hand.wobbled(edit self, path: [Vec2], reach: F32) -> List<Vec2> {
  offset = @near(Vec2.zero(), 100)
  geometry.subdivided(path, 9).map(point => point + drift(point * 0.11 + offset) * reach)
}

// The whole figure is bent together, by a share of its size, so it's lopsided but still joined up.
pub fn Hand.freehand(edit self, figure: Figure, error: F32) -> Figure {
  (offset, size) = (@near(Vec2.zero(), 100), figure.bounds().size().length())
  bent = figure.warped(point => point + drift(point * (3.5 / size) + offset) * (size * error))
  bent.fitted(figure.bounds())
}

// A direction that varies smoothly from place to place, with each part from -1 to 1.
pub fn drift(at: Vec2) -> Vec2 { vec2(noise(at), noise(at + 37.3)) * 2 - 1 }

// Keeps what's behind out of an outline, as if it had been painted round.
pub fn Hand.reserve(edit self, outline: [Vec2]) {
  @add(:outline, Stroke { medium: :reserve, points: outline })
}

pub fn Hand.draw(edit self, figure: Figure) {
  match @child {
    :nora => watercolour.draw(edit self, figure)
    :theo => felt_pen.draw(edit self, figure)
    :pip => crayon.draw(edit self, figure)
  }
}

// Makes one line of a letter that's `height` high.
pub fn Hand.write(edit self, colour: Colour, path: [Vec2], height: F32) {
  match @child {
    :nora => watercolour.dab(edit self, colour, path, height * 0.15, 1.2)
    :theo => felt_pen.ink(edit self, :detail, colour, path, height * 0.09 + 0.45, 1)
    :pip => crayon.rub(edit self, :detail, colour, path, height * 0.14 + 0.3, 1.05)
  }
}

pub fn Hand.paint_sky(edit self, high: Colour, low: Colour, horizon: [Vec2]) {
  match @child {
    :nora => watercolour.paint_sky(edit self, high, low, horizon)
    :theo => felt_pen.paint_sky(edit self, high, low, horizon)
    :pip => crayon.paint_sky(edit self, high, low)
  }
}

// A strip of land lies between two paths that run from left to right.
pub fn Hand.paint_land(edit self, colour: Colour, top: [Vec2], bottom: [Vec2], is_nearest: Bool) {
  match @child {
    :nora => watercolour.paint_land(edit self, colour, top, bottom, is_nearest)
    :theo => felt_pen.paint_land(edit self, colour, top, bottom, is_nearest)
    :pip => crayon.paint_land(edit self, colour, top, bottom, is_nearest)
  }
}
