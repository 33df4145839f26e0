// Which day is open. This chooses one to suit the address, and keeps it as it goes.
import browser
import router
import storage
import widgets/toasts
import ../rules/diary { Diary }
import ../rules/journey { Journey }
import ./kept_days { Kept }
import ./trip
import ./viewpoint

const first_road: u32 = 1
const cannot_keep = "This browser can't keep the day."

pub var open_id: Text? = none
var opened = Moment.epoch()
var has_failed = false

// A day that came by link doesn't have to wait for 9:15.
var is_kept_early = false

// The address's search for the day last opened on a road, or of all. `opened` is when the day that
// it chose had been opened before.
data Search { seed: u32?, chosen: Text?, opened: Moment }

var search: Search? = none
var page_loaded = Clock.now()

// This draws nothing. It's a view so that a claim can name it, and leave out every control.
pub view Address(seed: u32?) {
  live late_saves = storage.watch(kept_days.prefix, on.outside_change: recover_from_a_crash())

  task set_off {
    restart on seed, router.fragment()

    follow_address(seed, router.fragment())
  }
}

fn follow_address(seed: u32?, code: Str) {
  if code != "" { return open_link(code) }

  // The address follows the open day, too.
  if @open_id is not none and seed == trip.today.seed { return }
  if day_left_here() is some(own) and seed == own.diary.seed { return open(own.id, own.diary) }
  open_latest(seed)
}

// This is none unless the page was reloaded, or reached by Back or Forward.
fn day_left_here() -> Kept? {
  if came_by(:reload) { return kept_days.bookmark(:tab) }
  if not came_by(:back_forward) { return none }

  // A tab that's restored after a crash comes this way too, and its bookmark may be out of date.
  left = kept_days.bookmark(:entry) else try kept_days.bookmark(:tab)
  kept = kept_days.find(left.id) else return left
  if kept.diary.has_all_of(left.diary) { kept } else { left }
}

fn came_by(way: NavigationTimingType) -> Bool {
  window.performance.get_entries_by_type("navigation")
    .any(entry => entry.as<PerformanceNavigationTiming>()?.type == way)
}

// A day that can still be driven on is always a copy, so that the sender's is left as it was.
fn open_link(code: Str) {
  diary = Diary.from_code(code) else {
    toasts.show("That link doesn't hold a day.", kind: :warning, duration: 0s)
    return open_latest(none)
  }

  if diary.is_finished()
      and kept_days.all().first_where(kept => kept.diary == diary) is some(same) {
    return open(same.id, diary)
  }

  open(kept_days.new_id(), diary)
  @is_kept_early = true
}

fn open_latest(seed: u32?) {
  if days_on(seed).first() is some(latest) { return choose(latest, seed) }
  begin(seed else first_road)
  @search = Search { seed, chosen: @open_id, opened: Moment.epoch() }
}

fn days_on(seed: u32?) -> List<Kept> {
  kept_days.all().filter(kept => seed is none or seed == kept.diary.seed)
}

fn choose(kept: Kept, seed: u32?) {
  open(kept.id, kept.diary)
  @search = Search { seed, chosen: kept.id, opened: kept.opened }
}

// The saves that a crash took may change which day the address should have opened, or how far on.
// Another tab's saves are heard here too, and mustn't move this one.
fn recover_from_a_crash() {
  if @search is some(search)
      and search.chosen == @open_id
      and days_on(search.seed).first_where(was_saved_before_loading) is some(latest)
      and latest.opened > search.opened {
    return choose(latest, copy search.seed)
  }

  // Another tab would have left `opened` as this one wrote it, or made it later.
  own = kept_days.find(@open_id else return) else return
  if own.opened < @opened and own.diary != trip.diary and own.diary.follows(trip.diary) {
    open(own.id, own.diary)
  }
}

fn was_saved_before_loading(kept: Kept) -> Bool { kept.saved is some(at) and at < @page_loaded }

pub fn begin(seed: u32) { open(kept_days.new_id(), Journey(seed).diary(Clock.now())) }

// This does nothing if another tab has just thrown the day away.
pub fn reopen(id: Str) {
  if kept_days.find(id) is some(kept) { open(id, kept.diary) }
}

fn open(id: Str, diary: Diary) {
  days = kept_days.all()
  (@is_kept_early, @has_failed) = (days.any(kept => kept.id == id), false)
  put_before(days)
  @open_id = id
  trip.set_off(diary)
  viewpoint.follow_car()
  router.replace("/?seed={diary.seed}")
}

// The open day comes first even if the clock has been put back.
fn put_before(days: [Kept]) {
  @opened = max(Clock.now(), (days.first()?.opened else Moment.epoch()) + 1ms)
}

pub fn throw_away(id: Str) {
  claim before kept_days.remove(removed) { removed == id and removed != old @open_id }

  if id == @open_id { return }
  kept_days.remove(id)

  // That may have made room.
  if @has_failed { keep() }
}

task keep_as_it_goes {
  restart on trip.diary, trip.departures

  keep()
}

// Back may bring this page out of the browser's cache, after another has moved the tab's bookmark.
task come_out_of_the_cache {
  loop {
    if (await window.next_pageshow()).persisted {
      put_before(kept_days.all())
      keep()
    }
  }
}

task own_up {
  run while @has_failed
  restart on trip.departures

  while await toasts.show_with_button(cannot_keep, "Try again", kind: :warning, duration: 0s) {
    keep()
  }
}

fn keep() {
  claim before kept_days.keep(kept) { kept.diary == (old trip.today).diary(kept.diary.begun) }
  claim before kept_days.move_bookmark(kept) {
    kept.diary == (old trip.today).diary(kept.diary.begun)
  }

  var day = Kept {
    id: @open_id else return,
    diary: trip.diary,
    opened: @opened,
    saved: Clock.now(),
  }

  if day.diary.number() > 0 or @is_kept_early {
    id = kept_days.keep(day)
    @has_failed = id is none
    day.id = id else day.id
  }

  @open_id = day.id
  kept_days.move_bookmark(day)
}
