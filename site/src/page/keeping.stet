// Keeps the open day as it goes, and says so if the browser can't.
import browser
import widgets/toasts
import ./kept_days { Kept }
import ./trip

const cannot_keep = "This browser can't keep the day."

// `opened_here` is when this tab opened it. A day is kept from 9:15, unless it `is_kept_early`, as
// one is that came by link or was in the glovebox already.
pub data OpenDay { id: Text, opened_here: Moment, is_kept_early: Bool }

// This is none only until the address has been followed.
pub var open_day: OpenDay? = none
var has_failed = false

pub live open_id = @open_day?.id

// From now on, the trip is kept under this id.
pub fn switch_to(id: Str, came_by_link: Bool) {
  days = kept_days.all()
  is_kept_early = came_by_link or days.any(kept => kept.id == id)
  @open_day = OpenDay { id, opened_here: moment_after(days), is_kept_early }
  @has_failed = false
}

// This is now, unless the clock has been put back. Either way, it puts a day first in the glovebox.
fn moment_after(days: [Kept]) -> Moment {
  max(Clock.now(), (days.first()?.opened else Moment.epoch()) + 1ms)
}

pub fn throw_away(id: Str) {
  claim before kept_days.remove(removed) { removed == id and removed != (old @open_day)?.id }

  if id == @open_day?.id { return }
  kept_days.remove(id)

  // That may have made room.
  if @has_failed { keep() }
}

task keep_as_it_goes {
  restart on trip.diary, trip.departures

  keep()
}

// Back may bring this page out of the browser's cache, after another has moved the tab's bookmark.
task come_out_of_the_cache {
  loop {
    if (await window.next_pageshow()).persisted and @open_day is some(open) {
      @open_day = OpenDay { ..open, opened_here: moment_after(kept_days.all()) }
      keep()
    }
  }
}

task own_up {
  run while @has_failed
  restart on trip.departures

  while await toasts.show_with_button(cannot_keep, "Try again", kind: :warning, duration: 0s) {
    keep()
  }
}

fn keep() {
  claim before kept_days.keep(kept) { kept.diary == (old trip.today).diary(kept.diary.begun) }
  claim before kept_days.move_bookmark(kept) {
    kept.diary == (old trip.today).diary(kept.diary.begun)
  }

  open = @open_day else return
  var day = Kept { id: open.id, diary: trip.diary, opened: open.opened_here, saved: Clock.now() }
  if day.diary.number() > 0 or open.is_kept_early {
    id = kept_days.keep(day)
    @has_failed = id is none
    day.id = id else day.id
  }

  // The day gets a new id if another tab has taken it a different way.
  @open_day = OpenDay { ..open, id: day.id }
  kept_days.move_bookmark(day)
}
