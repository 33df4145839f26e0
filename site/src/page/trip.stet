// The journey that's under way, and the viewer's say in it.
import ../art/sketchbook { Mood }
import ../rules/banter
import ../rules/children { Child }
import ../rules/journey { Journey, stretch_ms }

pub var today = under_way(1)

// The first stretch is painted already, so that the page opens on a picture.
fn under_way(seed: u32) -> Journey {
  var begun = Journey(seed)
  begun.drive(stretch_ms)
  begun
}

pub fn pass_time(milliseconds: Int) { @today.drive(milliseconds) }

pub fn words_of(child: Child) -> Text? {
  banter.shout(@today, child) else try banter.mutter(@today, child)
}

pub fn mood_of(child: Child) -> Mood {
  if banter.has_dropped_off(@today, child) { return :asleep }
  if child.drowsiness(@today.number()) >= 3 { return :sleepy }
  if banter.shout(@today, child) is not none { return :shouting }
  if banter.mutter(@today, child) is none { :content } else { :cross }
}
