// Opens the day that the address asks for.
import router
import storage
import widgets/toasts
import ../rules/diary { Diary }
import ./history
import ./keeping
import ./kept_days
import ./opening
import ./recovery
import ./trip

const first_road: u32 = 1

// This draws nothing. It's a view so that a claim can name it, and leave out every control.
pub view Address(seed: u32?) {
  live late_saves = storage.watch(kept_days.prefix, on.outside_change: recovery.after_a_crash())

  task set_off {
    restart on seed, router.fragment()

    follow(seed, router.fragment())
  }
}

fn follow(seed: u32?, code: Str) {
  if code != "" { return follow_link(code) }

  // The address follows the open day, too.
  if keeping.open_day is not none and seed == trip.today.seed { return }
  if history.day_left_here() is some(own) and seed == own.diary.seed {
    return opening.open_kept_day(own)
  }

  return_to_road(seed)
}

fn follow_link(code: Str) {
  if Diary.from_code(code) is some(diary) { return opening.open_sent_day(diary) }
  toasts.show("That link doesn't hold a day.", kind: :warning, duration: 0s)
  return_to_road(none)
}

// Opens the day last opened on this road, or on any if there's no seed, or else begins one.
fn return_to_road(seed: u32?) {
  if kept_days.on_road(seed).first() is some(latest) {
    opening.open_kept_day(latest)
    recovery.note_choice(seed, latest.opened)
  } else {
    opening.open_new_day(seed else first_road)
    recovery.note_choice(seed, Moment.epoch())
  }
}
