// The day that a reload, Back or Forward comes back to.
import browser
import ./kept_days { Kept }

// This is none unless the page was reached in one of those ways.
pub fn day_left_here() -> Kept? {
  if came_by(:reload) { return kept_days.bookmark(:tab) }
  if not came_by(:back_forward) { return none }

  // A tab that's restored after a crash comes this way too, and its bookmark may be out of date.
  left = kept_days.bookmark(:entry) else try kept_days.bookmark(:tab)
  kept = kept_days.find(left.id) else return left
  if kept.diary.has_all_of(left.diary) { kept } else { left }
}

fn came_by(way: NavigationTimingType) -> Bool {
  window.performance.get_entries_by_type("navigation")
    .any(entry => entry.as<PerformanceNavigationTiming>()?.type == way)
}
