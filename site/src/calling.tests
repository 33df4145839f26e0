// The page's tests of the list of words under "More…".
import test_tabs { BrowserTab, css, open_tab, role }

with test_tabs

const field = css("dialog input")
const marked = css("[role=option][aria-selected=true]")

// With no GPU, the car stays at 9:00.
fn open_list() -> BrowserTab {
  tab = open_tab("/?seed=7")
  tab.click("More…")
  tab
}

fn will_call(tab: BrowserTab, shout: Str) -> Bool {
  tab.is_visible("Pip will hear “{shout}” after this picture.")
}

test "house, typed in full, calls House and not Greenhouse" {
  tab = open_list()
  tab.type(field, each("house", "HOUSE", "House!"))
  tab.press("enter")
  expect will_call(tab, "House!")
}

test "the down arrow, three times, marks Beetle alone, and Enter calls it" {
  tab = open_list()
  for _ in 0..3 { tab.press("down") }
  expect tab.texts(marked) == ["Beetle!"]
  tab.press("enter")
  expect will_call(tab, "Beetle!")
}
