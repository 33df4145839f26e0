// The page's tests of coming back after a crash. A browser that's killed loses its latest saves,
// and they're put back a moment after the page opens. test/crash.py kills a real one.
import test_tabs { BrowserTab, css, wait }
import ./helpers/days { any_day, first_stop, link_to, our_day }
import ./helpers/tabs { listed, open_page, order, stored_days, visit, whereabouts }

with test_tabs

type Saves = Map<Text, Text>

fn saves(tab: BrowserTab) -> Saves {
  Map.of(tab.stored_keys(:unsent), key => (key, tab.stored(:unsent, key) else panic("it's listed")))
}

// Opens the page with only what the crash `left`, and then puts back the rest of what was `kept`.
fn come_back(tab: BrowserTab, address: Str, left: Saves, kept: Saves) {
  for key in tab.stored_keys(:unsent) { tab.store(:unsent, key, none, is_heard: false) }
  for key, text in left { tab.store(:unsent, key, text, is_heard: false) }
  tab.visit(address)
  for key, text in kept {
    if left.get(key) != text { tab.store(:unsent, key, text) }
  }

  wait(500ms)
}

test "however much a crash took, the day last opened comes back with all that was kept of it" {
  set_time_limit(20m)
  tab = open_page()
  var history: List<Saves> = [saves(tab)]
  for journey in [our_day(3), any_day(9, 1, []), first_stop()] {
    visit(tab, link_to(journey))
    history.push(saves(tab))
  }

  for button in ["Ferry!", "Drive on"] {
    tab.click(button)
    history.push(saves(tab))
  }

  tab.click("More…")
  tab.click(css("[role=option]", text: "Ewe!"))
  wait(500ms)
  (kept, diaries) = (saves(tab), stored_days(tab))
  address = each("/", "/?seed=7")
  for left in history {
    come_back(tab, address, left, kept)
    expect whereabouts(tab).starts_with("11:00 am") and tab.address() == "/?seed=7"
    expect tab.is_visible("Pip will hear “Ewe!” after this picture.")
    expect stored_days(tab) == diaries and listed(tab)[0].starts_with("Road 7, 11:00 am")
  }
}

test "what a crash took of other days doesn't take the place of the one that was asked for" {
  set_time_limit(20m)
  tab = open_page(kept: [any_day(9, 1, [])])
  left = saves(tab)
  visit(tab, link_to(our_day(3)))
  address = each("/?seed=9", link_to(first_stop()))
  come_back(tab, address, left, saves(tab))
  expect whereabouts(tab) == "10:45 am, stopped for petrol"
}

test "nothing that another tab saves is taken for what a crash put back" {
  set_time_limit(20m)

  // The other tab keeps a day that it began earlier, drives on, and then opens a third.
  other = open_page(kept: [any_day(7, 1, [:take_hand])])
  other.click("Start again on another road")
  one = open_page()
  wait(9s)
  other.click("Glovebox")
  other.click("Open Road 7, 10:45 am")
  other.drag(css(".sitter.pip"), css(".sitter.nora"))
  other.click("Drive on")
  other.visit(link_to(our_day(3)))
  wait(1s)
  expect stored_days(one).size == 3
  expect whereabouts(one) == "10:45 am, stopped for petrol"
  expect order(one) == ["Nora", "Pip", "Theo"]
}
