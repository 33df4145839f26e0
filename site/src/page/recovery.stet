// The saves that a crash took are put back only after the page has opened a day. They may show that
// it was the wrong day, or else the right one at too early a time. Another tab's saves are heard in
// just the same way, and mustn't move this one, so each rescue has to tell the two apart.
import ./keeping
import ./kept_days { Kept }
import ./opening
import ./trip

// The day that was taken for the one last opened on a road, or of all. `previous_visit` is when it
// had been opened before, or the epoch if it was begun for want of any other.
data Choice { seed: u32?, id: Text?, previous_visit: Moment }

var choice: Choice? = none
var page_loaded = Clock.now()

// Call this once the chosen day is open.
pub fn note_choice(seed: u32?, previous_visit: Moment) {
  @choice = Choice { seed, id: keeping.open_id, previous_visit }
}

pub fn after_a_crash() {
  if @choice is some(choice) and better_than(choice) is some(better) {
    opening.open_kept_day(better)
    note_choice(copy choice.seed, better.opened)
  } else if rest_of_open_day() is some(rest) {
    opening.open_kept_day(rest)
  }
}

// The day that the address would have chosen with nothing missing, unless the viewer has moved on.
fn better_than(choice: Choice) -> Kept? {
  if choice.id != keeping.open_id { return none }
  latest = try kept_days.on_road(choice.seed).first_where(was_saved_before_loading)
  if latest.opened > choice.previous_visit { latest } else { none }
}

// Another tab's save would have been made since.
fn was_saved_before_loading(kept: Kept) -> Bool { kept.saved is some(at) and at < @page_loaded }

// The open day as it's kept, if the crash had taken some of it.
fn rest_of_open_day() -> Kept? {
  open = try keeping.open_day
  kept = try kept_days.find(open.id)

  // Another tab would have left the time of opening as this one wrote it, or made it later.
  was_put_back = kept.opened < open.opened_here
  if was_put_back and kept.diary != trip.diary and kept.diary.follows(trip.diary) {
    kept
  } else {
    none
  }
}
