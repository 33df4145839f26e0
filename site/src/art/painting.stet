// Turns a picture into the strokes that make it.
import ../rules/picture { Picture }
import ./backdrop
import ./hand { Hand }
import ./stroke { Stroke }

pub fn strokes_of(picture: Picture) -> List<Stroke> {
  var hand = Hand(picture.painter, picture.number)
  backdrop.paint(edit hand, picture)
  var strokes = hand.strokes

  // The child in the middle has to wait to be told.
  stroke.schedule(edit strokes, if picture.source == :hearsay { 0.1 } else { 0.01 }, 0.98)
  strokes
}
