// The journey that's under way, and the viewer's say in it.
import ../art/sketchbook { Mood }
import ../rules/children { Child }
import ../rules/journey { Journey, stretch_ms }

pub var today = under_way(1)

// The first stretch is painted already, so that the page opens on a picture.
fn under_way(seed: u32) -> Journey {
  var begun = Journey(seed)
  begun.drive(stretch_ms)
  begun
}

pub fn pass_time(milliseconds: Int) { @today.drive(milliseconds) }

pub fn mood_of(child: Child) -> Mood {
  if child.is_awake(@today.number()) { :content } else { :asleep }
}
