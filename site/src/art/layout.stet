// Where a picture's subjects go, and how large each child makes them.
import shading { Vec2, vec2 }
import ../rules/picture { Picture, Subject }
import ./colours
import ./figure { Figure }
import ./geometry { Rect, rect }
import ./paper
import ./scenery
import ./sketchbook { is_enormous }

const side_margin: F32 = 7
const room: F32 = paper.panel_width - 2 * side_margin
const enormous_height: F32 = 84

// A subject that makes way for an animal goes this close to the edge of its panel.
const narrow_margin: F32 = 3

// The figure has been fitted to the frame.
pub data Placed { subject: Subject, figure: Figure, frame: Rect, is_mirrored: Bool }

pub fn arrange(picture: Picture) -> List<Placed> {
  claim result.map(placed => placed.subject) == picture.subjects

  sketches =
    picture.subjects.map(subject => (subject, sketchbook.figure_of(subject.thing, picture.painter)))
  var sizes = List<Vec2>()
  for rank, (subject, figure) in sketches {
    sizes.push(size_of(picture, subject, figure.bounds().size(), rank))
  }

  // Pip doesn't mind if things bump into each other.
  available = if picture.painter == :pip { room + 14 } else { room - 4 }
  squeeze = min(available / max(sizes.sum(size => size.x), 1), 1)
  spare = room - sizes.sum(size => size.x) * squeeze
  inset = if makes_way(picture) {
    narrow_margin
  } else {
    side_margin + max(spare, 0) / F32(sketches.size + 1)
  }

  var placed = List<Placed>()
  for rank, (subject, sketch) in sketches {
    size = sizes[rank]
      * vec2(squeeze, if is_enormous(subject.thing, picture.painter) { 1 } else { squeeze })
    is_on_right = (rank + picture.number / 2 + picture.number / 4) % 2 == 1
    frame = frame_for(subject, size, inset, is_on_right)
    var figure = sketch.fitted(frame, is_mirrored: is_on_right)
    if subject.livery is some(livery) { figure.recolour(colours.of_livery(livery)) }
    placed.push(Placed { subject, figure, frame, is_mirrored: is_on_right })
  }

  placed
}

// A lone subject moves aside for an enormous animal in the sky. Every spell of weather has a
// picture with just one, so there's always room for its joke.
fn makes_way(picture: Picture) -> Bool {
  picture.subjects.size == 1
    and scenery.above(picture).any(thing => is_enormous(thing, picture.painter))
}

// An enormous animal reaches from the grass to the sky, however much that fattens it.
fn size_of(picture: Picture, subject: Subject, natural: Vec2, rank: Int) -> Vec2 {
  if is_enormous(subject.thing, picture.painter) {
    widest = room * (if picture.subjects.size == 1 and not makes_way(picture) { 0.94 } else { 0.7 })
    return vec2(min(natural.x / natural.y * enormous_height * 1.15, widest), enormous_height)
  }

  is_of_interest = subject.thing.kind == picture.painter.interest or picture.source == :hearsay
  limit = size_limit(rank, is_of_interest)
  natural * min(limit.x / natural.x, limit.y / natural.y)
}

table size_limit(rank: Int, is_of_interest: Bool) -> Vec2 {
  0 | true  => vec2(98, 79)
  0 | false => vec2(84, 70)
  _ | true  => vec2(62, 58)
  _ | false => vec2(44, 38)
}

fn frame_for(subject: Subject, size: Vec2, inset: F32, is_on_right: Bool) -> Rect {
  x = if is_on_right { paper.panel_width - inset - size.x } else { inset }
  headroom = paper.ground_line - size.y
  rect(x, if subject.thing.is_aloft { 3 + headroom * 0.35 } else { headroom }, size.x, size.y)
}
