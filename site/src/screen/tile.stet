// A tile is one picture on the GPU. It keeps what's been painted in a texture, so each frame only
// has to redraw the part where a stroke has moved.
import gpu
import graphics as g
import shading { Camera2d, Quad, Rgb, Vec2, Vec3, direction, exp, ln, srgb, transparent, vec2 }
import ../art/geometry { Rect }
import ../art/stroke { Stroke }
import ./framing { Run }
import ./pigment { Mark, Spot }

// `area` is what the texture covers, in the strokes' own units, and `corner` is where their origin
// lies on the sheet. `time` is how far the painting in the texture has got.
pub type Tile {
  strokes: List<Stroke>,
  area: Rect,
  corner: Vec2,
  marks: gpu.Buffer<Mark>,
  points: gpu.Buffer<Vec3>,
  texture: g.Texture,
  time: F32 = 0,
}

pub fn Tile.new(
  take strokes: List<Stroke>,
  area: Rect,
  corner: Vec2,
  pixels_per_unit: F32,
) -> Tile {
  var marks = List<Mark>(), points = List<Vec3>()
  for stroke in strokes { marks.push(pack(stroke, edit points)) }
  size = area.size() * pixels_per_unit
  texture = g.create_texture_by_drawing(
    size.x.to_int_clamped(1, 2048),
    size.y.to_int_clamped(1, 2048),
    transparent,
    (edit _) => {},
    sampler: g.Sampler { repeats: false, mipmaps: false },
  )

  Tile {
    strokes,
    area,
    corner,
    marks: gpu.Buffer.of(marks),
    points: gpu.Buffer.of(points),
    texture,
  }
}

fn pack(stroke: Stroke, edit points: List<Vec3>) -> Mark {
  path = if stroke.medium.fills() { geometry.closed(stroke.points) } else { stroke.points }
  first = points.size
  var length: F32 = 0
  for i, point in path {
    length += (point - path[max(i - 1, 0)]).length()
    points.push(Vec3.of(point, length))
  }

  Mark {
    medium: stroke.medium,
    quad: quad_around(path, margin_of(stroke)),
    first: u32(first),
    last: u32(points.size - 1),
    density: srgb(stroke.colour).map(light => -ln(max(light, 0.01))),
    radius: stroke.width / 2,
    pressure: stroke.pressure,
    fade: stroke.fade,
    length,
    start: stroke.start,
    end: stroke.end,
    // Glazes of one colour share their blotches, which then carry on from panel to panel.
    seed: shading.random(if stroke.medium == :glaze { Int(stroke.colour) } else { first }) * 200,
  }
}

fn margin_of(stroke: Stroke) -> F32 { stroke.width * 0.65 + 1.5 }

// The quad lies along the line between the path's ends, so that a slanting stroke wastes few
// pixels.
fn quad_around(path: [Vec2], margin: F32) -> Quad {
  heading = (path[path.size - 1] - path[0]).normalize() else vec2(1, 0)
  bounds = Rect.around(path.map(point => point.rotate(vec2(heading.x, -heading.y)))).grown(margin)
  Quad {
    center: bounds.centre().rotate(heading),
    across: heading * (bounds.size().x / 2),
    down: vec2(-heading.y, heading.x) * (bounds.size().y / 2),
  }
}

pub fn Tile.paint_until(edit self, time: F32) {
  changed = @area_painted_by(time) else return
  @time = time
  (width, height) = (@texture.width, @texture.height)
  scale = vec2(F32(width), F32(height)) / @area.size()
  (low, high) = ((changed.low - @area.low) * scale, (changed.high - @area.low) * scale + 1)
  (left, top) = (low.x.to_int_clamped(0, width), low.y.to_int_clamped(0, height))
  (right, bottom) = (high.x.to_int_clamped(left, width), high.y.to_int_clamped(top, height))
  @texture.redraw(none, (edit pass) => {
    pass.camera = Camera2d { top_left: @area.low, size: @area.size() }
    pass.set_scissor(left, top, right - left, bottom - top)
    pass.fill_with_alpha(:replace, _ => transparent)
    pass.draw_quads(
      @marks,
      :premultiplied,
      mark => mark.quad,
      (pixel, mark) => {
        at = pixel.position_2d()
        mark.pigment_at(
          @points.items(),
          Spot { at, on_sheet: at + @corner, size: 1 / scale.x },
          time,
        )
      },
    )
  })
}

fn Tile.area_painted_by(self, time: F32) -> Rect? {
  if time <= @time { return none }
  var changed: Rect? = none
  for stroke in @strokes {
    if stroke.end <= @time or stroke.start > time { continue }
    bounds = Rect.around(stroke.points).grown(margin_of(stroke))
    changed = bounds.union(changed else bounds)
  }

  changed
}

// The place on the sheet that's being painted, and its colour.
pub fn Tile.wet_spot(self) -> (Vec2, Rgb)? {
  stroke = try @strokes.first_where(stroke => stroke.start <= @time < stroke.end)
  done = (@time - stroke.start) / (stroke.end - stroke.start)
  (@corner + geometry.point_along(stroke.points, done), srgb(stroke.colour))
}

// Tints a run of blank paper with as much of the picture as lies on it.
pub fn Tile.show(self, edit pass: g.RenderPass, run: Run) {
  whole = @area.moved(@corner)
  if not run.part.overlaps(whole) { return }
  shown = gpu.Buffer.of([whole.intersection(run.part).moved(run.offset)])
  (origin, size) = (whole.low + run.offset, whole.size())
  pass.draw_quads(
    shown,
    :multiply,
    area => area.quad(),
    (pixel, _) => @tint((pixel.position_2d() - origin) / size).opaque(),
  )
}

// Shows the picture on its own paper, cut out with a narrow border.
pub fn Tile.show_cut_out(self, edit pass: g.RenderPass, quad: Quad, paper: Rgb) {
  pass.draw_quads(
    gpu.Buffer.of([quad]),
    :alpha,
    place => place,
    (pixel, _) => {
      var cover = @texture.sample(pixel.uv).a
      for turn in 0..10 {
        cover += @texture.sample(pixel.uv + direction(F32(turn) * 0.628) * 0.022).a
      }

      (paper * @tint(pixel.uv)).with_alpha(min(cover, 1))
    },
  )
}

fn Tile.tint(self, uv: Vec2) -> Rgb { @texture.sample(uv).rgb().map(density => exp(-density)) }
