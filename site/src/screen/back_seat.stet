// The back seat: the roll of paper, the upholstery, the two windows, and the children, who are cut
// out of their own self-portraits.
import gpu
import graphics as g
import shading {
  Quad, Rgb, Rgba, Vec2, abs, black, exp, fract, mix, noise, sin, smoothstep, srgb, vec2,
}
import ../art/cover
import ../art/geometry { Rect, rect }
import ../art/paper { band_height }
import ../art/sketchbook { Mood }
import ../rules/children { Child }
import ../rules/journey { Journey }
import ../rules/seating { Seating }
import ./framing { roll_width }
import ./light
import ./outlook { Outlook }
import ./sheet { paper_white }
import ./tile { Tile }

const upholstery = srgb(0xa5573f)
const rubber = srgb(0x33282a)
const window: Rect = rect(9, 10, 66, 52)

// `row` counts the seats from the top, and is between two while the child clambers across.
data Sitter { row: F32, mood: Mood, portrait: Tile }

pub type BackSeat { sitters: Map<Child, Sitter> = Map(), pixels_per_unit: F32, time: F32 = 0 }

pub fn BackSeat.new(pixels_per_unit: F32) -> BackSeat { BackSeat { pixels_per_unit } }

pub fn BackSeat.update(edit self, seating: Seating, mood_of: fn(Child) -> Mood, seconds: F32) {
  @time += seconds
  for child in Child.all {
    (goal, mood) = (F32(Int(seating.seat_of(child))), mood_of(child))
    if @sitters.get(child)?.mood != mood {
      var portrait =
        Tile(cover.portrait(child, mood), cover.portrait_area, Vec2.zero(), @pixels_per_unit)
      portrait.paint_until(1)
      @sitters[child] = Sitter { row: @sitters.get(child)?.row else goal, mood, portrait }
    }

    edit sitter = @sitters[child]
    sitter.row = mix(goal, sitter.row, exp(-seconds * 6))
  }
}

pub fn BackSeat.draw(self, edit pass: g.RenderPass, car: Rect, journey: Journey) {
  (distance, outlook) = (journey.distance(), Outlook.of(journey, @time))
  lit = light.daylight(distance) + light.lamplight(car.centre(), distance, distance)
  seat = Rect { low: car.low - vec2(roll_width / 2, 6), high: car.high + vec2(0, 6) }
  roll = rect(car.low.x - 2 * roll_width, car.low.y - 2, 3 * roll_width, car.size().y + 4)
  pass.draw_quads(
    gpu.Buffer.of([seat]),
    :alpha,
    area => area.quad(),
    (pixel, _) => seat_colour(pixel.position_2d() - car.low, outlook, lit).opaque(),
  )
  pass.draw_quads(
    gpu.Buffer.of([roll]),
    :alpha,
    area => area.quad(),
    (pixel, _) => roll_colour(pixel.uv, distance, lit),
  )
  for child, sitter in @sitters {
    sitter.portrait.show_cut_out(
      edit pass,
      @quad_of(child, sitter, car, distance),
      paper_white * lit,
    )
  }
}

// The children sway with the road, thrash about in a squabble, and slump when they're asleep.
fn BackSeat.quad_of(self, child: Child, sitter: Sitter, car: Rect, distance: F32) -> Quad {
  phase = F32(Int(child)) * 2.1
  thrash = if sitter.mood == :furious { sin(@time * 13 + phase) } else { 0 }
  slump: F32 = if sitter.mood == :asleep { -0.3 } else if sitter.mood == :sleepy { -0.1 } else { 0 }
  size = 62 + F32(child.age) * 1.4
  y = (sitter.row + 1) * band_height - 12 - size / 2 + sin(distance * 61 + phase) * 0.5 + thrash * 7
  tilt = sin(distance * 17 + phase) * 0.035 + thrash * 0.15 + slump
  Quad.rectangle(vec2(car.centre().x, car.low.y + y), vec2(size, size), tilt)
}

fn seat_colour(at: Vec2, outlook: Outlook, lit: Rgb) -> Rgb {
  within = vec2(at.x, fract(at.y / band_height) * band_height)
  pleat = smoothstep(0, 0.6, abs(sin(at.x * 0.262)))
  cushion = smoothstep(0, 9, min(within.y, band_height - within.y))
  cloth = upholstery * lit * ((0.7 + pleat * 0.3) * (0.55 + cushion * 0.45))
  if not (0 < at.y < band_height or 2 * band_height < at.y < 3 * band_height) { return cloth }
  outside = window.distance_to(within)
  framed = cloth.mix(rubber * lit, smoothstep(6.3, 5.8, outside))
  framed.mix(outlook.colour_at(within), smoothstep(4.3, 3.8, outside))
}

// The roll takes the middle third of its quad, and its shadow has the rest.
fn roll_colour(uv: Vec2, distance: F32, lit: Rgb) -> Rgba {
  across = uv.x * 6 - 3
  if abs(across) > 1 { return black.with_alpha(exp((1 - abs(across)) * 2.6) * 0.5) }
  fleck = noise(vec2(across * 4 + distance * 90, uv.y * 90))
  (paper_white * lit * (0.96 - (across + 0.25) * (across + 0.25) * 0.36 + fleck * 0.05)).opaque()
}
