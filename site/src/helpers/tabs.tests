// Helpers that open the page, work its controls and read what it says.
//
// A test gets 30 seconds, unless it asks for more. These tabs run in Chromium, with a GPU that's
// drawn in software, and on a busy machine the slowest of their tests takes over five minutes. So
// each begins with `set_time_limit(20m)`, which is only a ceiling. It can't go in a helper or a
// constant, since Stet accepts it only as a literal in the test's own block.
import json
import test_tabs { BrowserTab, css, open_blank_tab, wait }
import ../page/kept_days { Kept }
import ../rules/diary { Diary }
import ../rules/journey { Journey }
import ./days { monday }

// Tabs share their storage if they name the same `browser`.
pub data Device { width: Int, height: Int, has_touch: Bool = false, browser: Str = "tab" }

pub fn phone(width: Int, height: Int) -> Device { Device { width, height, has_touch: true } }
pub fn laptop(width: Int, height: Int) -> Device { Device { width, height } }

pub const our_laptop = laptop(900, 400)
pub const another_browser = Device { width: 500, height: 700, browser: "another" }

// It draws nothing until a test asks to look.
pub fn blank_tab(device: Device = our_laptop, frame_rate: Int = 4) -> BrowserTab {
  tab = open_blank_tab(browser: device.browser)
  tab.add_gpu()
  if device.has_touch { tab.add_touch_screen() }
  tab.resize(device.width, device.height)
  tab.set_frame_rate(frame_rate)
  tab.set_gpu_drawing(false)
  tab
}

// Driving is slow in a test, so most begin from a link, or from days that are already `kept`. The
// last of those is the one that was last opened.
pub fn open_page(
  address: Str = "/",
  kept: [Journey] = [],
  device: Device = our_laptop,
  frame_rate: Int = 2,
) -> BrowserTab {
  tab = blank_tab(device: device, frame_rate: frame_rate)

  // Only an open page can find its storage.
  if not kept.is_empty() { tab.visit("/?seed=0") }
  store_days(tab, kept)
  visit(tab, address)
  tab
}

fn store_days(tab: BrowserTab, days: [Journey]) {
  for i, journey in days {
    kept = Kept { id: "{i}", diary: journey.diary(monday - 24h), opened: monday - 1h + 1s * i }
    tab.store(:unsent, "day/{i}", json.encode(kept))
  }
}

// These two wait for the page's first frame.
pub fn visit(tab: BrowserTab, address: Str) {
  tab.visit(address)
  wait(500ms)
}

pub fn reload(tab: BrowserTab) {
  tab.reload()
  wait(500ms)
}

// Hurries through any stops without changing seats, and pauses at a time of day.
pub fn hurry_to(tab: BrowserTab, clock: Str) {
  tab.set_gpu_drawing(false)
  tab.set_frame_rate(2)
  if tab.attribute("Pause", "aria-pressed") == "true" { tab.click("Pause") }
  if tab.attribute("Drive faster", "aria-pressed") == "false" { tab.click("Drive faster") }
  while not tab.texts(css(".whereabouts"))[0].starts_with(clock) {
    if tab.is_visible("Drive on") { tab.click("Drive on") }
    wait(1s)
  }

  tab.click("Pause")
}

// The link that the page copies, without the site's name.
pub fn link_from(tab: BrowserTab) -> Text {
  tab.click("Copy a link")
  expect tab.is_visible("Copied a link to the day so far.")
  (site, some(code)) =
    (tab.copied() else panic("nothing was copied")).cut('#') else panic("that's no link")
  expect site.starts_with("http") and site.split('/').list().size == 4
  "/#{code}"
}

pub fn stored_days(tab: BrowserTab) -> List<Diary> {
  tab.stored_keys(:unsent)
    .filter_map(key => (try json.try_decode<Kept>(try tab.stored(:unsent, key))).diary)
}

pub fn whereabouts(tab: BrowserTab) -> Text { tab.texts(css(".whereabouts"))[0] }

pub fn order(tab: BrowserTab) -> List<Text> {
  tab.texts(css(".name")).map(name => Text(name.cut(',').0))
}

// The glovebox's rows, which leaves it showing.
pub fn listed(tab: BrowserTab) -> List<Text> {
  if tab.count(css(".glovebox")) == 0 { tab.click("Glovebox") }
  tab.texts(css(".kept-day"))
}

// Every story, from the first, as the keys find them.
pub fn stories(tab: BrowserTab) -> List<Text> {
  var told = List<Text>()
  tab.press("end")
  tab.hover(css(".whereabouts"))
  loop {
    tab.press("up")
    story = tab.texts(css(".caption"))[0]
    if told.last() == story { break }
    told.push(story)
  }

  tab.press("end")
  told.reversed()
}

// Whether the 9:15 and 11:45 pictures each have the fairy that they have in `our_day`.
pub fn has_both_fairies(tab: BrowserTab) -> Bool {
  told = stories(tab)
  told[4].starts_with(
    "9:15 am: Pip heard “Crane!” and “Ferry!” and drew a gigantic bird and a fairy."
  )
    and told[34].starts_with(
      "11:45 am: Nora heard “Castle!” and “Ferry!” and drew a parcel and a fairy."
    )
}
