// Turns a picture into the strokes that make it.
import ../rules/picture { Picture }
import ./backdrop
import ./felt_pen
import ./hand { Hand }
import ./layout { Placed }
import ./stroke { Stroke }

pub fn strokes_of(picture: Picture) -> List<Stroke> {
  var hand = Hand(picture.painter, picture.number)
  backdrop.paint(edit hand, picture)
  draw_subjects(edit hand, layout.arrange(picture))
  var strokes = hand.strokes

  // The child in the middle has to wait to be told.
  stroke.schedule(edit strokes, if picture.source == :hearsay { 0.1 } else { 0.01 }, 0.98)
  strokes
}

// The most important subject is drawn first, but the tallest goes at the back.
fn draw_subjects(edit hand: Hand, subjects: [Placed]) {
  var ranks = List.filled_by(subjects.size, rank => rank)
  ranks.sort_with((a, b) => subjects[a].frame.size().y > subjects[b].frame.size().y)
  for rank in ranks {
    placed = subjects[rank]
    hand.begin(rank)
    hand.draw(placed.figure)
    if hand.child == :theo and placed.subject.thing.kind == :machine {
      felt_pen.add_speed_lines(edit hand, placed.frame, placed.is_mirrored)
    }
  }
}
