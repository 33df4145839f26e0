// The sky and the land behind a picture's subjects, as they're seen or as they're imagined.
import shading { Vec2, noise, vec2 }
import ../rules/picture { Picture }
import ../rules/words { Land, Sky }
import ./colours { Colour }
import ./hand { Hand }
import ./paper

// The background is painted after the subjects, and round them.
const place_in_order = 10

// A strip of land, whose top edge rises by up to `relief` from `level`.
data Strip { colour: Colour, level: F32, relief: F32 }

fn strip(colour: Colour, level: F32, relief: F32) -> Strip { Strip { colour, level, relief } }

// The strips run from far to near. What's imagined comes from the remark that was made.
table strips(land: Land, is_imagined: Bool) -> List<Strip> {
  :town      | false => [strip(:lilac, 66, 14), strip(:lime, 73, 5), strip(:sand, 81, 0)]
  :farms     | false => [strip(:green, 62, 20), strip(:yellow, 73, 12), strip(:lime, 82, 4)]
  :river     | false => [strip(:green, 62, 16), strip(:blue, 67, 3), strip(:lime, 84, 4)]
  :coast     | false => [strip(:blue, 55, 0), strip(:teal, 69, 5), strip(:sand, 84, 5)]
  :forest    | false => [strip(:pine, 60, 20), strip(:green, 72, 10), strip(:lime, 82, 4)]
  :mountains | false => [strip(:lilac, 64, 54), strip(:green, 77, 14), strip(:lime, 83, 4)]
  :town      | true  => [strip(:peach, 79, 0)]
  :farms     | true  => [strip(:lilac, 72, 8), strip(:pink, 82, 4)]
  :river     | true  => [strip(:teal, 72, 5), strip(:sky, 81, 4)]
  :coast     | true  => [strip(:lime, 80, 5)]
  :forest    | true  => [strip(:teal, 64, 0), strip(:yellow, 79, 4)]
  :mountains | true  => [strip(:peach, 76, 18), strip(:lime, 82, 3)]
}

// The colours at the top of the sky and at the horizon.
table sky_colours(sky: Sky, is_imagined: Bool) -> (Colour, Colour) {
  :woolly or :rainbow | _     => (:sky, :white)
  :mackerel           | false => (:sky, :white)
  :mackerel           | true  => (:teal, :white)
  :rain               | _     => (:grey, :white)
  :sunset             | false => (:pink, :yellow)
  :sunset             | true  => (:orange, :white)
  :dusk               | false => (:purple, :peach)
  :dusk               | true  => (:sky, :white)
  :night              | _     => (:navy, :lilac)
}

// No strip of an imagined land is a strip of the real one.
claim every land: Land {
  every imagined in strips(land, true) { not strips(land, false).has(imagined) }
}

// These remarks don't give away the colours of the sky, so the middle child gets them wrong.
claim every sky in [Sky.mackerel, :sunset, :dusk] {
  sky_colours(sky, true) != sky_colours(sky, false)
}

pub fn paint(edit hand: Hand, picture: Picture) {
  // The middle gets the imagined land and sky, and a window the real ones.
  spec is_middle = picture.source == :hearsay
  claim before Hand.paint_sky(_, high, low, _) {
    picture.sky is some(sky) and (high, low) == sky_colours(sky, is_middle)
  }

  claim before Hand.paint_land(_, colour, top, _, _) {
    picture.land is some(land)
      and (any own in strips(land, is_middle) {
        colour == own.colour and identical(top, ridge(picture, own.level, own.relief))
      })
  }

  is_imagined = picture.source == :hearsay
  layers = picture.land.map(land => strips(land, is_imagined)) else []
  edges = layers.map(layer => ridge(picture, layer.level, layer.relief))
    + [ridge(picture, paper.picture_bottom + 1, 2)]
  hand.begin(place_in_order)
  if picture.sky is some(sky) {
    (high, low) = sky_colours(sky, is_imagined)
    hand.paint_sky(high, low, edges[0])
  }

  for i, layer in layers {
    hand.begin(place_in_order + 1 + i)
    hand.paint_land(layer.colour, edges[i], edges[i + 1], i == layers.size - 1)
  }
}

// Its height goes by the distance along the whole sheet, so it meets the next panel's.
fn ridge(picture: Picture, level: F32, relief: F32) -> List<Vec2> {
  terrain = if picture.source is :window(seed) { F32(seed) } else { 0 }
  inside = List.filled_by(16, i => F32(i) * paper.panel_width / 15)
  ([-paper.overlap] + inside + [paper.panel_width + paper.overlap]).map(x => {
    along = F32(picture.number) * paper.panel_width + x
    height =
      noise(vec2(along / 48, terrain + level)) * 0.78 + noise(vec2(along / 13, terrain)) * 0.22
    vec2(x, level - relief * height)
  })
}
