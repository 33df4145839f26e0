// The long sheet of paper. Only the panels in view are kept on the GPU, since any other can be
// painted again, stroke for stroke, from the journey's log.
import graphics as g
import shading { Quad, Rgb, Vec2, noise, saturate, smoothstep, srgb, vec2 }
import ../art/painting
import ../art/paper
import ../rules/journey { Journey }
import ../rules/seating { Seat }
import ./pigment { tooth }
import ./tile { Tile }

const paper_white = srgb(0xfdf9ef)

pub type Sheet { tiles: Map<(Int, Seat), Tile> = Map(), pixels_per_unit: F32 = 0 }

pub fn Sheet.new() -> Sheet { Sheet {} }

// Brings the panels of the stretches in `numbers` up to date, and forgets the rest.
pub fn Sheet.update(edit self, journey: Journey, numbers: [Int], pixels_per_unit: F32) {
  is_same_size = replace(edit @pixels_per_unit, pixels_per_unit) == pixels_per_unit
  @tiles.retain((key, _) => is_same_size and numbers.has(key.0))
  for number in numbers {
    for seat in Seat.all {
      if @tiles.has((number, seat)) { continue }
      picture = journey.picture(number, seat) else continue
      corner = paper.panel_corner(number, seat)
      @tiles[(number, seat)] =
        Tile(painting.strokes_of(picture), paper.panel_reach, corner, pixels_per_unit)
    }
  }

  for key, edit tile in @tiles { tile.paint_until(saturate(journey.distance() - F32(key.0))) }
}

pub fn Sheet.draw(self, edit pass: g.RenderPass) {
  pass.fill(pixel => blank_paper(pixel.position_2d()))
  for key, tile in @tiles {
    place = tile.area.moved(paper.panel_corner(key.0, key.1))
    tile.show(edit pass, Quad.rectangle(place.centre(), place.size(), 0))
  }
}

pub fn blank_paper(at: Vec2) -> Rgb { paper_white * (0.955 + tooth(at) * 0.06) }
