// The shader that lays a stroke on the paper.
//
// A tile holds the density of pigment, and not its colour. Densities add up where paint overlaps,
// so one blend serves for all the media: alpha says how much of what's underneath is lifted or
// hidden.
import shading {
  Quad, Rgb, Rgba, Vec2, Vec3, abs, exp, mix, noise, rgb, saturate, sin, smoothstep, vec2,
}
import ../art/paper
import ../art/stroke { Medium }

// A stroke as the GPU has it. Its points are `first..last` of a shared buffer, where each one's z
// is its distance along the stroke.
pub data Mark {
  medium: Medium,
  quad: Quad,
  first: u32,
  last: u32,
  density: Rgb,
  radius: F32,
  pressure: F32,
  fade: F32,
  length: F32,
  start: F32,
  end: F32,
  seed: F32,
}

// A pixel's place in its tile and on the whole sheet, and its size.
pub data Spot { at: Vec2, on_sheet: Vec2, size: F32 }

// The height of the paper's grain, from 0 to 1. Wax catches on its peaks, and paint settles
// between.
pub fn tooth(at: Vec2) -> F32 {
  noise(vec2(at.x * 1.6 + at.y * 0.7, at.y * 1.7 - at.x * 0.6)) * 0.7 + noise(at * 0.7 + 19) * 0.3
}

pub fn Mark.pigment_at(self, points: [Vec3], spot: Spot, time: F32) -> Rgba? {
  if time < @start { return none }
  done = saturate((time - @start) / max(@end - @start, 0.000001))
  nearest = @nearest(points, spot.at, if @medium.fills() { @length + 1 } else { @length * done })
  if @medium.fills() { return @area_pigment(nearest, spot, done) }
  strength = 1 - @fade * nearest.along / max(@length, 0.001)
  Mark { ..self, radius: @radius * strength, pressure: @pressure * strength }.line_pigment(
    nearest, spot,
  )
}

// `side` is the distance with a sign for left or right. `winding` isn't 0 inside an outline.
data Nearest { distance: F32, side: F32, along: F32, winding: F32, first_y: F32 }

fn Mark.nearest(self, points: [Vec3], at: Vec2, reach: F32) -> Nearest {
  var from = points[@first]
  var best = Nearest { distance: 1000, side: 0, along: 0, winding: 0, first_y: from.y }
  for i in @first..@last {
    if from.z > reach { break }
    to = points[i + 1]
    (heading, offset, span) = (to.xy() - from.xy(), at - from.xy(), max(to.z - from.z, 0.0001))
    t = min(saturate(offset.dot(heading) / (span * span)), (reach - from.z) / span)
    (distance, side) = ((offset - heading * t).length(), heading.cross(offset) / span)
    if distance < best.distance {
      best = Nearest { ..best, distance, side, along: from.z + t * span }
    }

    if from.y <= at.y < to.y and side > 0 { best.winding += 1 }
    if to.y <= at.y < from.y and side < 0 { best.winding -= 1 }
    from = to
  }

  best
}

fn Mark.area_pigment(self, nearest: Nearest, spot: Spot, done: F32) -> Rgba? {
  depth = if nearest.winding == 0 { -nearest.distance } else { nearest.distance }
  if depth < -1.5 { return none }
  if @medium == :reserve {
    return shading.black.with_alpha(saturate(depth / spot.size + 0.5))
  }

  // Wet paint creeps along the fibres, and dries with a dark rim and pale blooms.
  place = spot.on_sheet + @seed
  ragged = depth + (noise(place * 0.4) - 0.5) * 0.8
  cloudiness =
    noise(place * vec2(0.035, 0.07)) * 0.65 + noise(place * 0.16) * 0.27 + noise(place * 0.6) * 0.08
  bloom = smoothstep(0.33, 0.37, cloudiness) * smoothstep(0.5, 0.37, cloudiness)
  body = 0.38 + cloudiness * 0.8 + bloom * 0.12 + exp(-max(ragged, 0) * 1.4) * 0.55
  grain = 1.22 - tooth(spot.on_sheet) * 0.44
  amount =
    saturate(ragged / spot.size + 0.5) * body * grain * @swept(spot, done) * @fading(nearest, spot)

  // The pigments in a mixed colour drift apart as it dries.
  separation = rgb(1, 0.1, -1) * ((noise(place * 0.05 + 7) - 0.5) * 0.5) + 1
  (@density * separation * (amount * @pressure)).with_alpha(0)
}

// A wash spreads from left to right, behind a brush that goes up and down.
fn Mark.swept(self, spot: Spot, done: F32) -> F32 {
  across = (spot.at.x - @quad.center.x) / @quad.across.x * 0.5 + 0.5
  smoothstep(0, 0.08, done * 1.25 - across - noise(vec2(@seed, spot.at.y * 0.2)) * 0.15)
}

// A glaze thins out away from its first point. At each end it gives way to its neighbour's.
fn Mark.fading(self, nearest: Nearest, spot: Spot) -> F32 {
  if @medium != :glaze { return 1 }
  from_end = min(spot.at.x, paper.panel_width - spot.at.x)
  thinning = mix(1, 0.08, smoothstep(0, 62, abs(spot.at.y - nearest.first_y)))
  smoothstep(-paper.overlap + 2, paper.overlap - 2, from_end) * thinning
}

fn Mark.line_pigment(self, nearest: Nearest, spot: Spot) -> Rgba? {
  if nearest.distance > @radius * 1.3 + spot.size { return none }
  grain = tooth(spot.on_sheet)
  weight = noise(vec2(nearest.along * 0.09, @seed))
  streak = noise(vec2(nearest.along * 0.04 + @seed, nearest.side * 1.9))
  match @medium {
    :felt => @felt(nearest, spot, grain, streak)
    :wax => @wax(nearest, spot, grain, weight * 0.5 + streak * 0.5)
    :brush => @brush(nearest, spot, grain, weight)
    else => {
      cover = coverage(@radius, nearest, spot) * (0.35 + grain * 0.8) * (0.5 + weight * 0.8)
      (@density * (cover * @pressure)).with_alpha(0)
    }
  }
}

// A line that's thinner than a pixel comes out fainter, and not broken.
fn coverage(radius: F32, nearest: Nearest, spot: Spot) -> F32 {
  min(saturate((radius - nearest.distance) / spot.size + 0.5), 2 * radius / spot.size)
}

// Ink soaks in where the pen rests, at both ends of a stroke.
fn Mark.felt(self, nearest: Nearest, spot: Spot, grain: F32, streak: F32) -> Rgba {
  blot = exp(-max(min(nearest.along, @length - nearest.along), 0) * 1.2)
  cover = coverage(@radius * (0.92 + grain * 0.14 + blot * 0.06), nearest, spot)
  (@density * (cover * @pressure * (0.76 + streak * 0.24 + blot * 0.22))).with_alpha(
    cover * 0.45 * @pressure
  )
}

// The harder a crayon is pressed, the further down into the grain it reaches.
fn Mark.wax(self, nearest: Nearest, spot: Spot, grain: F32, weight: F32) -> Rgba {
  edge = nearest.distance / @radius
  reach = @pressure * (0.62 + weight * 0.55) * (1 - edge * edge * 0.5)
  cover = smoothstep(-0.24, 0.26, grain - 1 + reach) * coverage(@radius * 1.15, nearest, spot)
  (@density * (cover * (0.62 + saturate(reach) * 0.35))).with_alpha(cover * 0.82)
}

// A brush comes to a point as it lands and as it lifts.
fn Mark.brush(self, nearest: Nearest, spot: Spot, grain: F32, weight: F32) -> Rgba {
  belly = sin(saturate(nearest.along / max(@length, 0.001)) * 2.6 + 0.4)
  radius = @radius * (0.35 + belly * 0.55 + weight * 0.35)
  rim = smoothstep(radius - 0.7, radius, nearest.distance) * 0.3
  (
    @density * (coverage(radius, nearest, spot) * @pressure * (1.15 - grain * 0.5 + rim))
  ).with_alpha(0)
}
