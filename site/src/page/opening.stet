// The ways to put another day on the screen. They differ in where its diary comes from.
import router
import ../rules/diary { Diary }
import ../rules/journey { Journey }
import ./keeping
import ./kept_days { Kept }
import ./trip
import ./viewpoint

pub fn open_new_day(seed: u32) {
  set_off(kept_days.new_id(), Journey(seed).diary(Clock.now()))
}

pub fn open_kept_day(kept: Kept) { set_off(kept.id, kept.diary) }

// This reads the day afresh, and does nothing if another tab has just thrown it away.
pub fn open_from_glovebox(id: Str) {
  if kept_days.find(id) is some(kept) { open_kept_day(kept) }
}

// A day that can still be driven on is always a copy, so that the sender's is left as it was.
pub fn open_sent_day(diary: Diary) {
  if diary.is_finished()
      and kept_days.all().first_where(kept => kept.diary == diary) is some(same) {
    return open_kept_day(same)
  }

  set_off(kept_days.new_id(), diary, came_by_link: true)
}

fn set_off(id: Str, diary: Diary, came_by_link: Bool = false) {
  keeping.switch_to(id, came_by_link)
  trip.set_off(diary)
  viewpoint.follow_car()
  router.replace("/?seed={diary.seed}")
}
