// The days that the browser keeps. Each has a key of its own, so that a tab writes only its own
// day, and one that can't be read spoils no other.
import browser
import json { Json }
import page
import ../rules/diary { Diary }

// This area outlasts a crash, though its latest saves are put back only after the page has opened.
const area = page.StorageArea.unsent
pub const prefix = "day/"

// `opened` is when any tab last opened the day. `saved` is when this was written, unless that was
// by an older page.
pub data Kept { key id: Text, diary: Diary, opened: Moment, saved: Moment? = none }

// A tab that has been open since before days had a bedtime would skip that field, and save the day
// again without it. It can't read this version, so it leaves the day alone.
pub Kept is Json {
  is_saved = true
  version = 2
  fn upgrade(take old: KeptV1) -> Kept { Kept { id: old.id, diary: old.diary, opened: old.opened } }
}

data KeptV1 { id: Text, diary: Diary, opened: Moment }
pub KeptV1 is Json

pub fn new_id() -> Text { page.uuid() }

// The days that can be read, last opened first.
pub fn all() -> List<Kept> {
  Storage.keys(area)
    .filter_map(name => read(try name.strip_prefix(prefix), try Storage.get(area, name)))
    .sorted_by(kept => kept.opened)
    .reversed()
}

// Those on one road, or all of them if there's no seed.
pub fn on_road(seed: u32?) -> List<Kept> {
  all().filter(kept => seed is none or seed == kept.diary.seed)
}

pub fn find(id: Str) -> Kept? { read(id, try Storage.get(area, prefix + id)) }

fn read(id: Str, text: Str) -> Kept? {
  kept = try json.try_decode<Kept>(text)
  if kept.id == id { kept } else { none }
}

// Returns the id that the day is now kept under, or none if the browser wouldn't save it.
pub fn keep(day: Kept) -> Text? {
  // Nothing is written over but a day whose whole painting is in what replaces it.
  claim before Storage.set_if_unchanged(_, _, in_place_of, written) {
    if in_place_of is some(text) {
      json.try_decode<Kept>(text) is some(was)
        and json.try_decode<Kept>(written) is some(now)
        and now.diary.follows(was.diary)
    }
  }

  // And whatever is written has the whole of this day's.
  claim before Storage.set_if_unchanged(_, _, _, written) {
    json.try_decode<Kept>(written) is some(now) and now.diary.follows(day.diary)
  }

  claim never uses Storage.set except [Storage.set_if_unchanged]

  text = Storage.get(area, prefix + day.id) else return write(day, none)
  if read(day.id, text) is some(kept) and further_of(day.diary, kept.diary) is some(diary) {
    return write(Kept { ..day, diary, opened: max(day.opened, kept.opened) }, text)
  }

  // Another tab has taken this day a different way, so what's there stays.
  write(Kept { ..day, id: new_id() }, none)
}

fn further_of(ours: Diary, theirs: Diary) -> Diary? {
  if ours.follows(theirs) { ours } else if theirs.follows(ours) { theirs } else { none }
}

fn write(day: Kept, in_place_of: Str?) -> Text? {
  is_saved = Storage.set_if_unchanged(area, prefix + day.id, in_place_of, json.encode(day))
  if is_saved { day.id } else { none }
}

pub fn remove(id: Str) {
  claim before Storage.set(_, name, _) { name == "day/{id}" }

  _ = Storage.set(area, prefix + id, none)
}

// Each tab has a bookmark of its own, since another may be further on in the same day. So does each
// entry in its history, for Back and Forward.
pub type Bookmark = tab | entry

pub fn bookmark(which: Bookmark) -> Kept? {
  json.try_decode<Kept>(try Storage.get(:tab, name_of(which)))
}

pub fn move_bookmark(day: Kept) {
  claim before Storage.set(place, _, _) { place == :tab }

  // An old bookmark would take a reload back in time.
  for name in Bookmark.all.map(name_of) {
    if not Storage.set(:tab, name, json.encode(day)) { _ = Storage.set(:tab, name, none) }
  }
}

fn name_of(which: Bookmark) -> Text {
  if which == :entry and entry_key() is some(key) { "bookmark/{key}" } else { "bookmark" }
}

// An older browser can't tell one entry from another.
fn entry_key() -> Text? {
  entry = window.navigation.current_entry catch _ { return none }
  entry?.key
}
