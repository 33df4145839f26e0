// Rectangles and paths on the paper, where y runs down. A path is a list of points, and an outline
// is a path whose last point joins its first.
import math { pi, tau }
import shading { Quad, Vec2, direction, mix, vec2 }

pub data Rect { low: Vec2, high: Vec2 }

pub fn rect(x: F32, y: F32, width: F32, height: F32) -> Rect {
  Rect { low: vec2(x, y), high: vec2(x + width, y + height) }
}

pub fn Rect.around(points: [Vec2]) -> Rect {
  var bounds = Rect { low: points[0], high: points[0] }
  for point in points { bounds = bounds.union(Rect { low: point, high: point }) }
  bounds
}

pub fn Rect.size(self) -> Vec2 { @high - @low }
pub fn Rect.centre(self) -> Vec2 { (@low + @high) / 2 }
pub fn Rect.grown(self, margin: F32) -> Rect { Rect { low: @low - margin, high: @high + margin } }
pub fn Rect.moved(self, offset: Vec2) -> Rect { Rect { low: @low + offset, high: @high + offset } }

// The point that's these fractions of the way across and down.
pub fn Rect.at(self, across: F32, down: F32) -> Vec2 { @low + @size() * vec2(across, down) }
pub fn Rect.corners(self) -> List<Vec2> { [@low, @at(1, 0), @high, @at(0, 1)] }

pub fn Rect.quad(self) -> Quad {
  Quad { center: @centre(), across: vec2(@size().x / 2, 0), down: vec2(0, @size().y / 2) }
}

// This is 0 for a point that's inside.
pub fn Rect.distance_to(self, point: Vec2) -> F32 { (point - point.max(@low).min(@high)).length() }

pub fn Rect.intersection(self, other: Rect) -> Rect {
  Rect { low: @low.max(other.low), high: @high.min(other.high) }
}

// How much of this rectangle is inside the other, from 0 to 1.
pub fn Rect.share_in(self, other: Rect) -> F32 {
  if not @overlaps(other) { return 0 }
  share = @intersection(other).size() / @size()
  share.x * share.y
}

pub fn Rect.union(self, other: Rect) -> Rect {
  Rect { low: @low.min(other.low), high: @high.max(other.high) }
}

pub fn Rect.overlaps(self, other: Rect) -> Bool {
  @low.x < other.high.x
    and other.low.x < @high.x
    and @low.y < other.high.y
    and other.low.y < @high.y
}

pub fn Rect.has(self, point: Vec2) -> Bool {
  @low.x <= point.x < @high.x and @low.y <= point.y < @high.y
}

pub fn length(path: [Vec2]) -> F32 {
  var total: F32 = 0
  for i in 1..path.size { total += (path[i] - path[i - 1]).length() }
  total
}

pub fn point_along(path: [Vec2], fraction: F32) -> Vec2 {
  var remaining = length(path) * fraction
  for i in 1..path.size {
    step = (path[i] - path[i - 1]).length()
    if remaining < step { return path[i - 1].mix(path[i], remaining / step) }
    remaining -= step
  }

  path[path.size - 1]
}

// The path that goes once round an outline.
pub fn closed(outline: [Vec2]) -> List<Vec2> { outline + [outline[0]] }

// Adds points until none is more than `gap` from the next, so that a straight line can be bent.
pub fn subdivided(path: [Vec2], gap: F32) -> List<Vec2> {
  var points: List<Vec2> = [path[0]]
  for i in 1..path.size {
    pieces = ((path[i] - path[i - 1]).length() / gap).ceil().to_int_clamped(1, 100)
    for piece in 1..=pieces {
      points.push(path[i - 1].mix(path[i], F32(piece) / F32(pieces)))
    }
  }

  points
}

// A Catmull-Rom curve through the points.
pub fn smoothed(path: [Vec2], is_loop: Bool = false) -> List<Vec2> {
  var points = List<Vec2>()
  last = path.size - 1
  for i in 0..(if is_loop { path.size } else { last }) {
    near = [i - 1, i, i + 1, i + 2].map(
      at => path[if is_loop { at.floor_mod(path.size) } else { at.clamp(0, last) }]
    )
    pieces = ((near[2] - near[1]).length() / 5).ceil().to_int_clamped(2, 5)
    for piece in 0..pieces { points.push(spline(near, F32(piece) / F32(pieces))) }
  }

  if not is_loop { points.push(path[last]) }
  points
}

fn spline(near: [Vec2], t: F32) -> Vec2 {
  (a, b, c, d) = (near[0], near[1], near[2], near[3])
  b + (c - a + (a * 2 - b * 5 + c * 4 - d + ((b - c) * 3 + d - a) * t) * t) * (t / 2)
}

pub fn oval(centre: Vec2, radii: Vec2) -> List<Vec2> {
  count = (8 + (radii.x + radii.y) * 0.4).to_int_clamped(8, 24)
  List.filled_by(count, i => centre + direction(F32(i) / F32(count) * tau) * radii)
}

pub fn circle(centre: Vec2, radius: F32) -> List<Vec2> { oval(centre, vec2(radius, radius)) }

// An oval with bumps or spikes. `profile` gives its radius at even steps across each of them.
pub fn frilled(centre: Vec2, radii: Vec2, bumps: Int, profile: [F32]) -> List<Vec2> {
  count = bumps * profile.size
  List.filled_by(
    count,
    i => centre + direction(F32(i) / F32(count) * tau) * radii * profile[i % profile.size],
  )
}

// The outline of a limb with round ends, which tapers from one width to another along its spine.
pub fn tube(spine: [Vec2], first_width: F32, last_width: F32) -> List<Vec2> {
  half_tube(spine, first_width, last_width) + half_tube(spine.reversed(), last_width, first_width)
}

fn half_tube(spine: [Vec2], first_width: F32, last_width: F32) -> List<Vec2> {
  var side = List<Vec2>(), outward = Vec2.zero()
  last = spine.size - 1
  for i, point in spine {
    heading = (spine[min(i + 1, last)] - spine[max(i - 1, 0)]).normalize_or_zero()
    outward = vec2(heading.y, -heading.x) * (mix(first_width, last_width, F32(i) / F32(last)) / 2)
    side.push(point + outward)
  }

  for turn in 1..=2 {
    side.push(spine[last] + outward.rotate(direction(F32(turn) * pi / 3)))
  }

  side
}

pub data Span { from: Vec2, to: Vec2 }

// The parallel lines that colour an outline in, at an angle and `gap` apart.
pub fn hatching(outline: [Vec2], angle: F32, gap: F32) -> List<Span> {
  turned = closed(outline).map(point => point.rotate(direction(-angle)))
  (bounds, back) = (Rect.around(turned), direction(angle))
  rows = (bounds.size().y / gap).ceil().to_int_clamped(1, 500)
  var spans = List<Span>()
  for row in 0..rows {
    y = bounds.at(0, (F32(row) + 0.5) / F32(rows)).y
    for pair in crossings(turned, y).chunks(2) {
      spans.push(Span { from: vec2(pair[0], y).rotate(back), to: vec2(pair[1], y).rotate(back) })
    }
  }

  spans
}

// Where a closed path crosses a level line, from left to right. There's always an even number.
fn crossings(path: [Vec2], y: F32) -> List<F32> {
  var found = List<F32>()
  for i in 1..path.size {
    (a, b) = (path[i - 1], path[i])
    if (a.y <= y) != (b.y <= y) { found.push(mix(a.x, b.x, (y - a.y) / (b.y - a.y))) }
  }

  found.sort_with((a, b) => a < b)
  found
}
