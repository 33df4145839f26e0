// Helpers for tests of kept days. Driving is slow in a test, so most of those put a day in the
// browser's storage, and go on from there.
import json
import test_tabs { BrowserTab, css, wait }
import ../page/kept_days { Kept }
import ../rules/diary { Diary }
import ../rules/journey { Journey }
import ./days { monday }
import ./looking

// Later days count as opened later.
fn store_days(tab: BrowserTab, days: [Journey]) {
  for i, journey in days {
    kept = Kept { id: "{i}", diary: journey.diary(monday - 24h), opened: monday - 1h + 1s * i }
    tab.store(:unsent, "day/{i}", json.encode(kept))
  }
}

// Opens the page in a browser that has kept these days, and so at the last of them.
pub fn open_with(days: [Journey], address: Str = "/") -> BrowserTab {
  tab = looking.blank_tab()
  tab.set_frame_rate(2)

  // Only an open page can find its storage.
  if not days.is_empty() { tab.visit("/?seed=0") }
  store_days(tab, days)
  tab.visit(address)
  wait(500ms)
  tab
}

pub fn stored_days(tab: BrowserTab) -> List<Diary> {
  tab.stored_keys(:unsent)
    .filter_map(key => (try json.try_decode<Kept>(try tab.stored(:unsent, key))).diary)
}

pub fn reload(tab: BrowserTab) {
  tab.reload()
  wait(500ms)
}

pub fn whereabouts(tab: BrowserTab) -> Text { tab.texts(css(".whereabouts"))[0] }

pub fn order(tab: BrowserTab) -> List<Text> {
  tab.texts(css(".name")).map(name => Text(name.cut(',').0))
}

// The glovebox's rows, which leaves it showing.
pub fn listed(tab: BrowserTab) -> List<Text> {
  if tab.count(css(".glovebox")) == 0 { tab.click("Glovebox") }
  tab.texts(css(".kept-day"))
}

// Every story, from the first, as the keys find them.
pub fn stories(tab: BrowserTab) -> List<Text> {
  var told = List<Text>()
  tab.press("end")
  tab.hover(css(".whereabouts"))
  loop {
    tab.press("up")
    story = tab.texts(css(".caption"))[0]
    if told.last() == story { break }
    told.push(story)
  }

  tab.press("end")
  told.reversed()
}

pub fn has_case_1s_stories(tab: BrowserTab) -> Bool {
  told = stories(tab)
  told[4].starts_with(
    "9:15 am: Pip heard “Crane!” and “Ferry!” and drew a gigantic bird and a fairy."
  )
    and told[34].starts_with(
      "11:45 am: Nora heard “Castle!” and “Ferry!” and drew a parcel and a fairy."
    )
}
