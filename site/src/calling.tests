// The page's tests of calls: the children's bubbles, the front seat, and its list of words.
import test_tabs { BrowserTab, css, open_tab, role, wait }
import ./helpers/looking { drive_to_the_crane, open_to_look, story_at }
import ./helpers/tabs { hurry_to, open_page, reload, whereabouts }

with test_tabs

test "the words behind the first picture are in the bubbles, on opening and on another road" {
  set_time_limit(20m)
  tab = open_to_look()
  expect tab.texts(css(".bubble")) == ["Blocks and blocks! Rainbows! Tower!", "Flats!"]
  wait(6s)
  expect tab.count(css(".bubble")) == 0
  tab.click("Start again on another road")
  expect tab.texts(css(".nora .bubble"))[0].starts_with("Blocks and blocks!")
}

test "a call shows in the bubble of the child who made it" {
  set_time_limit(20m)
  tab = drive_to_the_crane()
  expect tab.texts(css(".name")) == ["Nora, 11", "Pip, 4", "Theo, 8"]
  expect tab.texts(css(".theo .bubble")) == ["Crane!"] and tab.count(css(".bubble")) == 1
  wait(6s)
  expect tab.texts(css(".pip .bubble")) == ["Where? Where?"] and tab.count(css(".bubble")) == 1
}

test "remarks on the weather and the land show in the bubbles too, even at speed" {
  set_time_limit(20m)
  tab = drive_to_the_crane()
  tab.click("Drive faster")
  wait(3s)
  expect tab.texts(css(".bubble")) == ["A mackerel sky! House!", "Jam!"]
  wait(16s)
  tab.drag(css(".sitter.pip"), css(".sitter.nora"))
  tab.click("Drive on")
  expect tab.texts(css(".pip .bubble"))
    == ["It's all patchwork! It's raining cats and dogs! Horse!"]
  expect tab.texts(css(".theo .bubble")) == ["Fork!"] and tab.count(css(".bubble")) == 2
}

test "words from the front seat end up in the middle band" {
  set_time_limit(20m)
  tab = drive_to_the_crane()
  tab.click("Ferry!")
  expect tab.is_visible("Pip will hear “Ferry!” after this picture.")
  wait(8s)
  expect story_at(tab, -100.0, 150.0).contains("drew a jar of jam and a fairy.")
  tab.click("More…")
  tab.click(css("[role=option]", text: "Ewe!"))
  wait(8s)
  expect story_at(tab, -100.0, 150.0).contains("and a self-portrait.")
}

fn offered(tab: BrowserTab) -> List<Text> { tab.texts(css(".front-seat > button:not(.ghost)")) }

test "the front seat offers three new words after each call, and the first three after a reload" {
  set_time_limit(20m)
  tab = open_page("/?seed=7")
  expect offered(tab) == ["Fork!", "Ferry!", "Chairlift!"]
  tab.click("Ferry!")
  wait(8500ms)
  expect whereabouts(tab) == "9:15 am, in town"
  expect offered(tab) == ["Scarecrow!", "Mussels!", "Balloon!"]
  tab.click("Scarecrow!")
  wait(8s)
  expect whereabouts(tab) == "9:30 am, in town"
  expect offered(tab) == ["Dragonfly!", "Butterfly!", "School!"]
  reload(tab)
  expect offered(tab) == ["Fork!", "Ferry!", "Chairlift!"]
}

test "the front seat is hushed once the middle child's next picture is their last" {
  set_time_limit(20m)
  tab = drive_to_the_crane()
  hurry_to(tab, "7:30 pm")
  expect tab.is_visible("More…") and not tab.is_visible("Hush. Let them sleep.")
  hurry_to(tab, "7:45 pm")
  expect tab.is_visible("Hush. Let them sleep.") and not tab.is_visible("More…")
}

const field = css("dialog input")
const marked = css("[role=option][aria-selected=true]")

// With no GPU, the car stays at 9:00.
fn open_list() -> BrowserTab {
  tab = open_tab("/?seed=7")
  tab.click("More…")
  tab
}

fn will_call(tab: BrowserTab, shout: Str) -> Bool {
  tab.is_visible("Pip will hear “{shout}” after this picture.")
}

test "house, typed in full, calls House and not Greenhouse" {
  tab = open_list()
  tab.type(field, each("house", "HOUSE", "House!"))
  tab.press("enter")
  expect will_call(tab, "House!")
}

test "the list finds what's typed inside a word, whatever its accents, and Escape calls nothing" {
  tab = open_list()
  tab.type(field, "car")
  expect tab.texts(css("[role=option]")) == ["Car!", "Panda car!", "Scarecrow!"]
  tab.type(field, "HÓUSE")
  expect tab.texts(css("[role=option]")) == ["House!", "Greenhouse!", "Houseboat!", "Lighthouse!"]
  tab.press("escape")
  expect tab.count(field) == 0 and offered(tab) == ["Fork!", "Ferry!", "Chairlift!"]
}

test "the down arrow, three times, marks Beetle alone, and Enter calls it" {
  tab = open_list()
  for _ in 0..3 { tab.press("down") }
  expect tab.texts(marked) == ["Beetle!"]
  tab.press("enter")
  expect will_call(tab, "Beetle!")
}

test "any word that's typed in full comes first, whatever its capitals, with or without its !" {
  set_time_limit(20m)
  tab = open_list()
  shouts = tab.texts(css("[role=option]"))
  expect shouts.size == 76
  for shout in shouts {
    word = shout.strip_suffix("!") else panic("every call is shouted")
    for typed in [word.lower_ascii(), shout.upper_ascii(), "{word} "] {
      tab.press_in(field, "ctrl+a")
      tab.paste(field, typed)
      expect tab.texts(css("[role=option]"))[0] == shout and tab.texts(marked) == [shout]
    }
  }
}

// All that can be done to the list, short of calling a word.
type Browsing = type_letter | rub_out | up | down | point | scroll | click_beside

fn browse(tab: BrowserTab, step: Browsing) {
  match step {
    :type_letter => tab.press("o")
    :rub_out => tab.press("backspace")
    :up => tab.press("up")
    :down => tab.press("down")
    :point => tab.point_at(role(:option, "Houseboat!"), 20.0, 10.0)
    :scroll => tab.scroll_by(css("[role=listbox]"), 0.0, 600.0)
    :click_beside => tab.click(css("dialog p"))
  }
}

// The marked row may have been scrolled away, so the word is named where it can always be seen.
test "whatever is done to the list, Enter calls the one word that's marked and named" {
  set_time_limit(20m)
  tab = open_list()
  tab.resize(640, 360)
  for first in Browsing.all {
    for second in Browsing.all.filter(step => step != first) {
      for step in [first, second] { browse(tab, step) }
      [shout] = tab.texts(marked) else panic("one word should be marked")
      name = tab.bounding_box(css("dialog p", text: "Enter calls “{shout}”"))
      expect 0.0 <= name.y and name.y + name.height <= 360.0
      tab.press("enter")
      expect will_call(tab, shout)
      for button in ["Start again on another road", "More…"] { tab.click(button) }
    }
  }
}

test "Enter calls nothing when no word matches" {
  tab = open_list()
  tab.type(field, "unicorn")
  tab.press("enter")
  expect tab.count(marked) == 0 and not tab.has_text(css("dialog"), "Enter calls")
  tab.press("escape")
  expect tab.is_visible("More…")
}
