// Days that an older page kept or sent, which still have to open as they were. They're written out
// as that page wrote them, and the checksum is of what it painted.
import crc
import json
import test_tabs { BrowserTab, css, wait }
import ./art/painting
import ./helpers/days { monday, old_code }
import ./helpers/tabs { listed, open_page, reload, stored_days, stories, visit, whereabouts }
import ./page/kept_days { Kept }
import ./rules/banter
import ./rules/children { Child }
import ./rules/journey { Journey }
import ./rules/seating { Seat }
import ./rules/story

with test_tabs

fn seats(order: Str) -> Text {
  [left, middle, right] = order.split(' ').list() else panic("that's not three children")
  json.fill(`{"left":?,"middle":?,"right":?}`, left, middle, right)
}

// A quiet day on road 7, with these seats for its last leg. It's at the start of this stretch. It
// gives no bedtime, so it has the early one.
fn kept_text(order: Str, number: Int) -> Text {
  seatings = List.filled(5, seats("nora pip theo")) + [seats(order)]
  `{"id":"old","diary":{"begun":"2027-01-01T09:00:00.000Z","seed":7,"seatings":[`
    + seatings.join(",")
    + `],"words":[`
    + List.filled(number + 1, "null").join(",")
    + `],"seating":`
    + seats(order)
    + `,"stage":"driving"},"opened":"2027-01-01T09:00:00.000Z"}`
}

fn marks(journey: Journey, seat: Seat) -> Text {
  painted = journey.picture(journey.number(), seat) else return ""
  painting.strokes_of(painted)
    .flat_map(mark => mark.points.map(point => "{mark.colour} {point.x.round()} {point.y.round()}"))
    .join(" ")
}

test "an old day's evening has the strokes, the stories and the bubbles that it had" {
  set_time_limit(2m)
  var sum: u32 = 0
  for order in [
    "nora pip theo",
    "nora theo pip",
    "pip nora theo",
    "pip theo nora",
    "theo nora pip",
    "theo pip nora",
  ] {
    var journey = Journey.resume(json.decode<Kept>(kept_text(order, 40)).diary)
    for number in 40..48 {
      for seat in Seat.all {
        sum = crc.crc32(sum, marks(journey, seat) + story.tell(journey, number, seat))
      }

      for time in [6000, 2000] {
        said = Child.all.map(child => banter.bubble(journey, child, false) else "")
        sum = crc.crc32(sum, "{said.join("/")} {journey.is_hushed()}")
        journey.drive(time)
      }
    }
  }

  expect sum == 3_925_096_216
}

// Pip, Nora and Theo have left Nan's house unpainted.
fn has_the_old_ending(tab: BrowserTab) -> Bool {
  told = stories(tab)
  whereabouts(tab) == "8:45 pm, at Nan's, and all asleep"
    and told[142].starts_with("8:45 pm: Nobody called anything out, so Nora had only")
    and told[143] == "8:45 pm: Theo was asleep."
}

test "an old link has its old ending, and is kept once" {
  set_time_limit(20m)
  tab = open_page("/#" + old_code)
  reload(tab)
  expect has_the_old_ending(tab)
  tab.visit("/#" + old_code)
  expect stored_days(tab).size == 1
}

test "an old kept day that's driven on ends as it would have, and is still one day" {
  set_time_limit(20m)
  tab = open_page("/?seed=0")
  tab.store(:unsent, "day/old", kept_text("pip nora theo", 46))
  tab.visit("/")
  wait(9s)
  expect whereabouts(tab).starts_with("8:45 pm") and tab.texts(css(".theo .bubble")) == ["z z z"]
  wait(8s)
  reload(tab)
  expect has_the_old_ending(tab) and tab.stored_keys(:unsent) == ["day/old"]
}

// A kept day as a page that knows of no bedtimes reads it, but with none of a diary's fields.
data OldKept { id: Text }
OldKept is json.Json { is_saved = true }

test "a tab that still has the old page can't read a new day, and so can't drop its bedtime" {
  written = json.encode(Kept { id: "new", diary: Journey(7).diary(monday), opened: monday })
  expect json.try_decode<OldKept>(written) is none
  expect json.try_decode<OldKept>(kept_text("pip nora theo", 46)) is not none
}

// This was copied from Chromium's storage, so that a change to how days are saved is noticed.
const saved_at_9_30 = `{"stet_version":2,"id":"99b6eeb3-0ff2-4a87-b32d-715f416a9f5a","diary":{`
  + `"begun":"2027-01-08T20:30:51.871Z","seed":7,`
  + `"seatings":[{"left":"nora","middle":"pip","right":"theo"}],"words":[null,"ferry",null],`
  + `"seating":{"left":"nora","middle":"pip","right":"theo"},`
  + `"waiting":"ewe","stage":"driving","bedtime":"late"},`
  + `"opened":"2027-01-08T20:30:51.871Z","saved":"2027-01-08T20:31:08.496Z"}`

test "an old kept day comes back with its fairy and its waiting word, and is still one day" {
  set_time_limit(20m)
  tab = open_page("/?seed=0")
  tab.store(:unsent, "day/99b6eeb3-0ff2-4a87-b32d-715f416a9f5a", saved_at_9_30)
  visit(tab, "/")
  expect whereabouts(tab) == "9:30 am, in town" and stories(tab)[4].contains("and a fairy.")
  expect tab.is_visible("Pip will hear “Ewe!” after this picture.") and listed(tab).size == 1
}
