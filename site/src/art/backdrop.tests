import ../helpers/art { study }
import ../rules/children { Child }
import ../rules/picture { Source }
import ./stroke { Stroke }

fn painted(painter: Child, source: Source, land: Land?, sky: Sky?) -> List<Stroke> {
  var hand = Hand(painter, 0)
  paint(edit hand, study(painter, source: source, land: land, sky: sky))
  hand.strokes
}

// The claims only say what may be painted, so a bare picture would pass them.
test "every land and every sky gets painted, and only once there's word of it" {
  (child, source) = (each(Child.all), each(Source.window(0), :hearsay))
  expect Land.all.all(land => painted(child, source, land, none).size > 0)
  expect Sky.all.all(sky => painted(child, source, none, sky).size > 0)
  expect painted(child, source, none, none).is_empty()
}

test "the hills at a window go by its terrain, and not by who paints them" {
  picture = study(:nora, number: 3, source: :window(5))
  hills = ridge(picture, 64, 54)
  expect ridge(Picture { ..picture, painter: each(Child.all) }, 64, 54) == hills
  expect ridge(Picture { ..picture, source: :window(6) }, 64, 54) != hills
}

// The claims take `ridge` on trust, so it could give the middle a real skyline.
test "a ridge rises no higher than its strip says, whatever the land" (
  picture: Picture,
  land: Land,
  is_imagined: Bool,
) {
  for layer in strips(land, is_imagined) {
    edge = ridge(picture, layer.level, layer.relief)
    expect edge.all(point => layer.level - layer.relief <= point.y <= layer.level)
  }
}
