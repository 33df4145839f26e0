// Where a picture's subjects go, and how large each child makes them.
import shading { Vec2, vec2 }
import ../rules/picture { Picture, Subject }
import ./colours
import ./enormous
import ./figure { Figure }
import ./geometry { Rect, rect }
import ./paper
import ./sketchbook { is_enormous }

const side_margin: F32 = 7
const room: F32 = paper.panel_width - 2 * side_margin

// A subject that makes way for an animal goes this close to the edge of its panel.
const narrow_margin: F32 = 3

// The subjects change sides after this many stretches.
const stretches_per_side = 4

// The size that a child would like a subject to be. If there's too little room it shrinks, but one
// that `keeps_height` only gets thinner.
data Wish { size: Vec2, keeps_height: Bool = false }

// The figure has been fitted to the frame.
pub data Placed { subject: Subject, figure: Figure, frame: Rect, is_mirrored: Bool }

pub fn arrange(picture: Picture) -> List<Placed> {
  claim result.map(placed => placed.subject) == picture.subjects

  sketches =
    picture.subjects.map(subject => (subject, sketchbook.figure_of(subject.thing, picture.painter)))
  var wishes = List<Wish>()
  for rank, (subject, figure) in sketches {
    wishes.push(wish_for(picture, subject, figure.bounds().size(), rank))
  }

  // Pip doesn't mind if things bump into each other.
  available = if picture.painter == :pip { room + 14 } else { room - 4 }
  wanted = wishes.sum(wish => wish.size.x)
  squeeze = min(available / max(wanted, 1), 1)
  inset = inset_for(picture, room - wanted * squeeze)

  var placed = List<Placed>()
  for rank, (subject, sketch) in sketches {
    is_on_right = goes_on_right(picture, rank)
    frame = frame_for(subject, wishes[rank].squeezed(squeeze), inset, is_on_right)
    var figure = sketch.fitted(frame, is_mirrored: is_on_right)
    if subject.livery is some(livery) { figure.recolour(colours.of_livery(livery)) }
    placed.push(Placed { subject, figure, frame, is_mirrored: is_on_right })
  }

  placed
}

fn wish_for(picture: Picture, subject: Subject, natural: Vec2, rank: Int) -> Wish {
  if is_enormous(subject.thing, picture.painter) {
    return Wish { size: enormous.size_as_subject(picture, natural, room), keeps_height: true }
  }

  is_of_interest = subject.thing.kind == picture.painter.interest or picture.source == :hearsay
  limit = size_limit(rank, is_of_interest)
  Wish { size: natural * min(limit.x / natural.x, limit.y / natural.y) }
}

table size_limit(rank: Int, is_of_interest: Bool) -> Vec2 {
  0 | true  => vec2(98, 79)
  0 | false => vec2(84, 70)
  _ | true  => vec2(62, 58)
  _ | false => vec2(44, 38)
}

fn Wish.squeezed(self, squeeze: F32) -> Vec2 {
  @size * vec2(squeeze, if @keeps_height { 1 } else { squeeze })
}

// How far the subjects are from the panel's sides, when they leave this much of the room `spare`.
fn inset_for(picture: Picture, spare: F32) -> F32 {
  if enormous.makes_way(picture) { return narrow_margin }
  side_margin + max(spare, 0) / F32(picture.subjects.size + 1)
}

// Two subjects take opposite sides, and swap now and then so that a band doesn't repeat one
// arrangement all day. The day begins halfway through a turn, so the first subject is on the left
// twice, then on the right four times, on the left four times, and so on.
fn goes_on_right(picture: Picture, rank: Int) -> Bool {
  swaps = (picture.number + stretches_per_side / 2) / stretches_per_side
  (rank + swaps) % 2 == 1
}

fn frame_for(subject: Subject, size: Vec2, inset: F32, is_on_right: Bool) -> Rect {
  x = if is_on_right { paper.panel_width - inset - size.x } else { inset }
  headroom = paper.ground_line - size.y
  rect(x, if subject.thing.is_aloft { 3 + headroom * 0.35 } else { headroom }, size.x, size.y)
}
