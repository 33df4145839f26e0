// The long sheet of paper. Only the panels in view are kept on the GPU, since any other can be
// painted again, stroke for stroke, from the journey's log.
import gpu
import graphics as g
import shading { Rgb, Vec2, black, saturate, smoothstep, srgb, vec2 }
import ../art/cover
import ../art/geometry { Rect }
import ../art/painting
import ../art/paper
import ../rules/journey { Journey }
import ../rules/seating { Seat, at_breakfast }
import ./framing { Framing, Run }
import ./light
import ./pigment { tooth }
import ./tile { Tile }
import ./tools { Tool }

pub const paper_white = srgb(0xfdf9ef)

// The title comes before the first stretch.
const cover_number = -1

// A long jump fills in over a few frames, and doesn't hold one up.
const new_tiles_per_frame = 18

data Panel { number: Int, seat: Seat }

fn Panel.corner(self) -> Vec2 {
  corner = paper.panel_corner(@number, @seat)
  if @number == cover_number { vec2(-paper.cover_width, corner.y) } else { corner }
}

fn Panel.reach(self) -> Rect {
  if @number == cover_number { cover.title_area } else { paper.panel_reach }
}

fn Panel.on_sheet(self) -> Rect { @reach().moved(@corner()) }

pub type Sheet { tiles: Map<Panel, Tile> = Map(), pixels_per_unit: F32 }

pub fn Sheet.new(pixels_per_unit: F32) -> Sheet { Sheet { pixels_per_unit } }

pub fn Sheet.update(edit self, journey: Journey, framing: Framing) {
  @tiles.retain((panel, _) => framing.shows(panel.on_sheet()))
  most = @tiles.size + new_tiles_per_frame
  for number in cover_number..journey.log.size {
    for seat in Seat.all {
      panel = Panel { number, seat }
      is_missing = framing.shows(panel.on_sheet()) and not @tiles.has(panel)
      if is_missing and @tiles.size < most { @add_tile(journey, panel) }
    }
  }

  for panel, edit tile in @tiles {
    tile.paint_until(saturate(journey.distance() - F32(panel.number)))
  }
}

fn Sheet.add_tile(edit self, journey: Journey, panel: Panel) {
  strokes = if panel.number == cover_number {
    cover.title(at_breakfast.child_in(panel.seat))
  } else {
    painting.strokes_of(journey.picture(panel.number, panel.seat) else return)
  }

  @tiles[panel] = Tile(strokes, panel.reach(), panel.corner(), @pixels_per_unit)
}

pub fn Sheet.tools_in_use(self, journey: Journey) -> List<Tool> {
  Seat.all.filter_map(seat => {
    (tip, colour) = try (try @tiles.get(Panel { number: journey.number(), seat })).wet_spot()
    Tool { child: journey.seating.child_in(seat), tip, colour }
  })
}

pub fn Sheet.draw(self, edit pass: g.RenderPass, framing: Framing, distance: F32) {
  runs = gpu.Buffer.of(framing.runs)
  pass.draw_quads(
    runs,
    :alpha,
    run => run.part.moved(run.offset).grown(4).quad(),
    (pixel, run) => blank_paper(run, pixel.position_2d(), distance),
  )
  for run in framing.runs {
    for _, tile in @tiles { tile.show(edit pass, run) }
  }
}

// Beyond the paper's edge, this gives its shadow.
fn blank_paper(run: Run, on_screen: Vec2, car_distance: F32) -> shading.Rgba {
  at = on_screen - run.offset
  outside = run.part.distance_to(at)
  if outside > 0 { return black.with_alpha(smoothstep(4, 0, outside) * 0.5) }
  distance = at.x / paper.panel_width
  lit: Rgb = light.daylight(distance) + light.lamplight(on_screen, distance, car_distance)
  (paper_white * lit * (0.955 + tooth(at) * 0.06)).opaque()
}
