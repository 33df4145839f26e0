// The brush, the pen and the crayon, which hover over the strokes that they're making.
import gpu
import graphics as g
import shading { Quad, Rgb, Rgba, Vec2, abs, black, exp, saturate, smoothstep, srgb, vec2 }
import ../rules/children { Child }

// From a tool's tip to its far end, and to the far end of its shadow.
const shaft = vec2(26, -30)
const shadow = vec2(37, -7)
const greatest_radius: F32 = 3.4

const wood = srgb(0xb5402f)
const steel = srgb(0xc9ccd2)
const plastic = srgb(0xf4f4f0)

// Where a child's tool is touching the sheet, and the colour that it's putting there.
pub data Tool { child: Child, tip: Vec2, colour: Rgb }

pub type Tools { in_use: List<Tool> = [] }

pub fn Tools.new() -> Tools { Tools {} }

// Strokes come too fast for the eye to follow, so each tool only eases toward the latest.
pub fn Tools.follow(edit self, take latest: List<Tool>, seconds: F32) {
  for edit tool in latest {
    before = @in_use.first_where(other => other.child == tool.child) else continue
    tool.tip = tool.tip.mix(before.tip, exp(-seconds * 22))
    tool.colour = tool.colour.mix(before.colour, exp(-seconds * 12))
  }

  @in_use = latest
}

pub fn Tools.draw(self, edit pass: g.RenderPass, offset: Vec2, lit: Rgb) {
  if @in_use.is_empty() { return }
  tools = gpu.Buffer.of(@in_use)
  pass.draw_quads(
    tools,
    :alpha,
    tool => quad_along(tool.tip + offset, shadow),
    (pixel, tool) => {
      black.with_alpha(tool.colour_at(pixel.uv).a * 0.22 * (1 - pixel.uv.x * 0.7))
    },
  )
  pass.draw_quads(
    tools,
    :alpha,
    tool => quad_along(tool.tip + offset, shaft),
    (pixel, tool) => tool.colour_at(pixel.uv) * lit.opaque(),
  )
}

fn quad_along(tip: Vec2, reach: Vec2) -> Quad {
  Quad {
    center: tip + reach / 2,
    across: reach / 2,
    down: reach.normalize_or_zero().perpendicular() * greatest_radius,
  }
}

fn Tool.colour_at(self, uv: Vec2) -> Rgba {
  across = uv.y * 2 - 1
  (radius, colour) = match @child {
    :nora => brush(uv.x, @colour)
    :theo => pen(uv.x, @colour)
    :pip => crayon(uv.x, @colour)
  }

  shine = 1 - saturate(abs(across / max(radius, 0.01) + 0.3)) * 0.5
  (colour * shine).with_alpha(smoothstep(0, 0.14, radius - abs(across)))
}

// Each of these gives a tool's radius and colour, at a fraction of the way from its tip.
fn brush(along: F32, paint: Rgb) -> (F32, Rgb) {
  if along < 0.17 { return (smoothstep(-0.04, 0.12, along) * 0.6, paint) }
  if along < 0.3 { (0.48, steel) } else { (0.68 - along * 0.4, wood) }
}

fn pen(along: F32, ink: Rgb) -> (F32, Rgb) {
  if along < 0.08 { return (0.2 + along * 3, ink) }
  if along < 0.7 { return (min(0.2 + along * 4, 0.8), plastic) }
  (if along < 0.9 { 0.88 } else { 0 }, ink)
}

fn crayon(along: F32, wax: Rgb) -> (F32, Rgb) {
  if along > 0.64 { return (0, wax) }
  (min(0.36 + along * 4.5, 1), if 0.22 < along < 0.56 { wax.mix(plastic, 0.4) } else { wax })
}
