// How large Pip makes her animals, and how they find room. sketchbook.stet says which things count.
import shading { Vec2, vec2 }
import ../rules/picture { Picture }
import ./geometry { Rect }
import ./paper
import ./scenery
import ./sketchbook { is_enormous }

// An animal that's a subject is this tall, and one in the scenery is this long or this tall.
const subject_height: F32 = 84
const scenery_side: F32 = subject_height * 3 / 4

// At most this share of one in the scenery may be hidden, and at most this share of anything may
// stand against it.
const most_hidden: F32 = 0.3
const most_backed: F32 = 0.2

// A lone subject moves aside for an enormous animal in the sky. Every spell of weather has a
// picture with just one, so there's always room for its joke.
pub fn makes_way(picture: Picture) -> Bool {
  picture.subjects.size == 1
    and scenery.above(picture).any(thing => is_enormous(thing, picture.painter))
}

// As a subject, it reaches from the grass to the sky, however much that fattens it. `room` is the
// width that all of the picture's subjects have.
pub fn size_as_subject(picture: Picture, natural: Vec2, room: F32) -> Vec2 {
  has_it_all = picture.subjects.size == 1 and not makes_way(picture)
  widest = room * (if has_it_all { 0.94 } else { 0.7 })
  vec2(min(natural.x / natural.y * subject_height * 1.15, widest), subject_height)
}

// As scenery, it looms from a top corner. It faces outward, so that it's the tail that's hidden.
// Returns its frame, and whether it's mirrored.
pub fn find_corner(natural: Vec2, taken: [Rect]) -> (Rect, Bool)? {
  size = natural * (scenery_side / max(natural.x, natural.y))
  for is_on_left in [true, false] {
    x = if is_on_left { 3 } else { paper.panel_width - 3 - size.x }
    frame = geometry.rect(x, 4, size.x, size.y)
    is_hidden = taken.sum(other => frame.share_in(other)) > most_hidden
    is_in_the_way = taken.any(other => other.share_in(frame) > most_backed)
    if not is_hidden and not is_in_the_way { return (frame, is_on_left) }
  }

  none
}
