// What goes by outside the car's windows.
import shading { Rgb, Vec2, abs, floor, fract, noise, sin, smoothstep, srgb, step, vec2, white }
import ../rules/journey { Journey }
import ../rules/words { Land, Sky }
import ./light

const overcast = srgb(0x858c96)
const raindrop = srgb(0xdcebfa)

// `distance` is in stretches from home, and `time` is in seconds.
pub data Outlook { land: Land, sky: Sky, distance: F32, time: F32 }

pub fn Outlook.of(journey: Journey, time: F32) -> Outlook {
  stretch = journey.here().stretch
  Outlook { land: stretch.land, sky: stretch.sky, distance: journey.distance(), time }
}

// The glass runs from (5, 6) to (79, 66). A child's head hides the middle of it, so the skylines
// are high, and each land has colours of its own all the way down.
pub fn Outlook.colour_at(self, at: Vec2) -> Rgb {
  // What's near goes by faster than what's far.
  (far, near) = (at + vec2(@distance * 100, 0), at + vec2(@distance * 300, 0))
  sky = @sky_at(at)
  view = match @land {
    :town => town(sky, far, near)
    :farms => farms(sky, far)
    :river => river(sky, far, near)
    :coast => coast(sky, far, near)
    :forest => forest(sky, far, near)
    :mountains => mountains(sky, far, near)
  }

  wet = if @sky == :rain { view.mix(overcast, 0.12).mix(raindrop, drops(at, @time)) } else { view }
  wet * light.outdoors(@distance)
}

fn Outlook.sky_at(self, at: Vec2) -> Rgb {
  clear = light.sky(@distance).mix(white, smoothstep(0, 160, at.y))
  high = at + vec2(@distance * 30, 0)
  match @sky {
    :woolly => clear.mix(white, woolly_clouds(high))
    :mackerel => clear.mix(white, ripples(high))
    :rain => overcast * (0.8 + noise(high * vec2(0.07, 0.2)) * 0.4)
    :rainbow => rainbow(clear, at)
    :sunset => clear.mix(srgb(0xfff0a0), below(7, 14 - (at - vec2(15, 19)).length()))
    :dusk => clear
    :night => clear.mix(white * 6, stars(at))
  }
}

// This is 1 under an edge and 0 over it, with a soft line between.
fn below(edge: F32, y: F32) -> F32 { smoothstep(0, 0.6, y - edge) }

// A number from 0 to 1 for each cell of a grid.
fn pick(cell: Vec2) -> F32 { noise(cell.map(floor)) }

// This rises from 0 to 1 and falls again, once in each `width`.
fn zigzag(x: F32, width: F32) -> F32 { 1 - abs(fract(x / width) * 2 - 1) }

fn woolly_clouds(at: Vec2) -> F32 {
  from_middle = vec2(abs(fract(at.x / 36) * 36 - 18), at.y - 13)
  puffs = min(from_middle.length() - 4.8, (from_middle - vec2(6, 1.5)).length() - 3.4)
  below(puffs, 0)
}

fn ripples(at: Vec2) -> F32 {
  smoothstep(0.2, 0.9, sin(at.y * 1.5 + abs(sin(at.x * 0.4)) * 2)) * 0.7
}

fn rainbow(sky: Rgb, at: Vec2) -> Rgb {
  depth = 47 - (at - vec2(42, 54)).length()
  sky
    .mix(srgb(0xf0584c), below(0, depth))
    .mix(srgb(0xfbdc4a), below(2, depth))
    .mix(srgb(0x5cc468), below(4, depth))
    .mix(srgb(0x9168d4), below(6, depth))
    .mix(sky, below(8, depth))
}

fn stars(at: Vec2) -> F32 {
  step(0.72, pick(at / 5)) * smoothstep(0.16, 0.06, ((at / 5).map(fract) - 0.5).length())
}

// The drops fall in slanting lanes, each out of step with the next.
fn drops(at: Vec2, time: F32) -> F32 {
  lane = at.x + at.y * 0.25
  along = fract((at.y - time * 55) / 17 + pick(vec2(lane / 5, 0)) * 7)
  smoothstep(0.7, 0.88, zigzag(lane, 5)) * smoothstep(0.5, 0.9, along)
}

// Blocks with flat roofs and rows of windows, behind a pavement.
fn town(sky: Rgb, far: Vec2, near: Vec2) -> Rgb {
  roof = 13 + floor(pick(vec2(far.x / 12, 1)) * 5) * 4
  wall = if fract(far.x / 24) < 0.5 { srgb(0xb85a44) } else { srgb(0xd99a78) }
  is_window = zigzag(far.x, 6) > 0.55 and fract((far.y - roof) / 6) > 0.5
  pavement = srgb(0x66666e) * (0.7 + step(0.1, zigzag(near.x, 14)) * 0.3)
  sky
    .mix(if is_window { srgb(0x3c3a4c) } else { wall }, below(roof, far.y))
    .mix(pavement, below(58, far.y))
}

// A round hill of yellow and pale green fields, with hedges between.
fn farms(sky: Rgb, far: Vec2) -> Rgb {
  brow = 24 + sin(far.x * 0.07) * 4
  plot = vec2(far.x + far.y * 0.6, far.y - brow) / vec2(17, 10)
  is_wheat = fract((floor(plot.x) + floor(plot.y)) / 2) < 0.25
  field = if is_wheat { srgb(0xf2cf4a) } else { srgb(0xb9d654) }
  is_hedge = fract(plot.x) < 0.07 or fract(plot.y) < 0.12
  sky.mix(if is_hedge { srgb(0x6a8a34) } else { field }, below(brow, far.y))
}

// Pale water winds between a bank of round bushes and a bank of reeds.
fn river(sky: Rgb, far: Vec2, near: Vec2) -> Rgb {
  bend = sin(far.x * 0.09) * 3
  water = srgb(0x62c2d4).mix(white, smoothstep(0.7, 0.8, noise(far * vec2(0.12, 0.9))) * 0.6)
  sky
    .mix(srgb(0x58a850), below(27 - abs(sin(far.x * 0.3)) * 5, far.y))
    .mix(water, below(35 + bend, far.y))
    .mix(srgb(0x6cae48), below(58 + bend - zigzag(near.x, 3) * 6, far.y))
}

// A level horizon, deep blue sea with white crests, and sand.
fn coast(sky: Rgb, far: Vec2, near: Vec2) -> Rgb {
  wave = (far.y + abs(sin(far.x * 0.4)) * 2) / 8
  crest = step(0.86, fract(wave)) * step(0.4, noise(vec2(far.x * 0.1, floor(wave))))
  shore = 55 + sin(near.x * 0.12) * 1.5
  sky
    .mix(srgb(0x1c58b8), below(23, far.y))
    .mix(white, crest * below(27, far.y))
    .mix(white, below(shore - 2, far.y))
    .mix(srgb(0xf3d9a0), below(shore, far.y))
}

// Two rows of tall dark firs.
fn forest(sky: Rgb, far: Vec2, near: Vec2) -> Rgb {
  sky.mix(srgb(0x2a7448), firs(far, 11, 12)).mix(srgb(0x124a30), firs(near, 17, 27))
}

fn firs(at: Vec2, width: F32, top: F32) -> F32 {
  tip = top + pick(vec2(at.x / width, top)) * 7
  boughs = fract((at.y - tip) / 5) * 3.5
  below(tip + (1 - zigzag(at.x, width)) * width * 1.7 - boughs, at.y) * below(tip, at.y)
}

// Sharp purple peaks with snow on them.
fn mountains(sky: Rgb, far: Vec2, near: Vec2) -> Rgb {
  ridge = 32 - zigzag(far.x, 38) * 20 - zigzag(far.x, 13) * 2.5
  face = srgb(0x9878bc).mix(white, below(far.y, 20 + zigzag(far.x, 5) * 3))
  shade: F32 = if fract(far.x / 38) < 0.5 { 1 } else { 0.7 }
  sky
    .mix(face * shade, below(ridge, far.y))
    .mix(srgb(0x6a4888), below(58 - zigzag(near.x, 46) * 14, far.y))
}
