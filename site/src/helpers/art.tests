// Pictures for the tests in art/ to draw, and ways to see what came out.
import shading { Vec2 }
import ../art/figure { Figure }
import ../art/hand { Hand }
import ../art/layout
import ../art/painting { draw_background, strokes_of }
import ../art/scenery { Scattered }
import ../art/stroke { Stroke }
import ../rules/children { Child }
import ../rules/picture { Picture, Source, Subject }
import ../rules/words { Land, Sky }

// A picture with only what a test asks for. By default it's the day's first, from a window.
pub fn study(
  painter: Child,
  subjects: [Subject] = [],
  number: Int = 0,
  source: Source = :window(0),
  land: Land? = none,
  sky: Sky? = none,
) -> Picture {
  drowsiness = painter.drowsiness(number, :late)
  Picture { painter, number, drowsiness, source, land, sky, subjects }
}

// The scenery that `strokes_of` draws in a picture.
pub fn scenery_of(picture: Picture) -> List<Scattered> {
  var hand = Hand(picture.painter, picture.number)
  draw_background(edit hand, picture, layout.arrange(picture))
}

// A subject's strokes take the three turns of its rank.
pub fn marks_of(picture: Picture, rank: Int) -> List<Stroke> {
  strokes_of(picture).filter(mark => mark.medium != :reserve and mark.turn / 3 == rank)
}

// Whether a point is inside any of the figure's shapes, not counting its lines.
pub fn covers(figure: Figure, point: Vec2) -> Bool {
  figure.parts.any(part => {
    var crossings = 0, from = part.points[part.points.size - 1]
    for to in part.points {
      is_level = (from.y <= point.y) != (to.y <= point.y)
      if is_level and from.x + (to.x - from.x) * (point.y - from.y) / (to.y - from.y) < point.x {
        crossings += 1
      }

      from = to
    }

    part.role != :line and crossings % 2 == 1
  })
}
