// The page's tests of the glovebox.
import test_tabs { BrowserTab, TestColor, css, open_tab, wait }
import ./helpers/days { after, any_day, busiest_day, first_stop, our_day }
import ./helpers/looking
import ./helpers/tabs {
  has_both_fairies, hurry_to, listed, open_page, reload, stored_days, whereabouts,
}
import ./rules/journey { Journey }

with test_tabs

const ours = "Road 7, 11:45 am Begun Feb 28, 2027 In the middle: Pip, Nora"

test "the glovebox lists the days, holds the car, opens one and throws one away" {
  set_time_limit(20m)
  tab = open_page(kept: [our_day(11)])
  for _ in 0..2 { tab.click("Start again on another road") }
  wait(17s)
  other = "Road {tab.address().cut('=').1 else ""}, 9:30 am"
  expect listed(tab) == ["{other} Begun Mar 1, 2027 In the middle: Pip", ours]
  expect not tab.is_visible("Throw away {other}")
  wait(1m)
  expect whereabouts(tab) == "9:30 am, in town"

  tab.click("Open Road 7, 11:45 am")
  expect whereabouts(tab).starts_with("11:45 am") and tab.address() == "/?seed=7"
  expect has_both_fairies(tab) and listed(tab)[0] == ours
  tab.click("Throw away {other}")
  tab.click("Keep it")
  expect listed(tab).size == 2 and stored_days(tab).size == 2
  tab.click("Throw away {other}")
  tab.click("Throw it away")
  expect listed(tab) == [ours]
  reload(tab)
  expect listed(tab) == [ours]
}

test "an empty glovebox says when a day will be kept" {
  tab = open_tab("/")
  expect listed(tab).is_empty() and tab.is_visible("Nothing yet. A day is kept from 9:15 am.")
}

test "the glovebox works by keyboard, and fits a phone" {
  set_time_limit(20m)
  tab = open_page(kept: [our_day(11), busiest_day(4_294_967_295), our_day(2)])
  tab.resize(360, 700)
  tab.press_in("Glovebox", "enter")
  expect listed(tab)[1]
    == "Road 4294967295, 8:45 pm, at Nan's Begun Feb 28, 2027 "
      + "In the middle: Pip, Nora, Nora, Nora, Nora, Nora"
  for box in tab.bounding_boxes(css(".glovebox, .glovebox button, .kept-day")) {
    expect 0.0 <= box.x and box.x + box.width <= 360.0 and box.y + box.height <= 700.0
  }

  expect not tab.overflows_horizontally(css(".glovebox, .kept-day > *"))
  expect tab.is_visible(css(".glovebox [aria-label=Close] svg"))
  for key in ["tab", "tab", "enter"] { tab.press(key) }
  tab.press_in("Throw it away", "enter")
  expect listed(tab)[1..] == [ours]

  // The page's own keys are left alone meanwhile.
  for key in ["p", "tab", "enter"] { tab.press(key) }
  expect whereabouts(tab).starts_with("11:45 am") and tab.is_focused("Glovebox")
  expect tab.attribute("Pause", "aria-pressed") == "false"
}

test "the car doesn't leave after a squabble until the glovebox is shut" {
  set_time_limit(20m)
  tab = open_page(kept: [our_day(15), any_day(9, 1, [])])
  tab.click("Let them squabble")
  tab.click("Glovebox")
  wait(10s)
  expect whereabouts(tab) == "10:45 am, stopped for petrol"
  is_same_day = each(true, false)
  tab.click(if is_same_day { "Close" } else { "Open Road 7, 12:45 pm" })
  wait(1s)
  expect whereabouts(tab).starts_with(if is_same_day { "11:00 am" } else { "12:45 pm" })
  expect not tab.is_visible("NOT FAIR!")
}

test "the list keeps up with another tab, whose open day is kept again if it's thrown away" {
  set_time_limit(20m)
  one = open_page(kept: [our_day(2), any_day(9, 1, [:take_hand])])
  expect listed(one)[1].starts_with("Road 7, 9:30 am")
  other = open_page("/?seed=7")
  wait(8s)
  one.click("Throw away Road 7, 9:45 am")
  one.click("Throw it away")
  expect listed(one).size == 1
  wait(8s)
  expect whereabouts(other) == "10:00 am, in town" and listed(one)[0].starts_with("Road 7, 10:00")
}

// Pixels from the middle picture at 9:15, while the car is at the start of 9:30.
fn crane_picture(tab: BrowserTab) -> List<TestColor> {
  [-270.0, -240.0, -210.0, -180.0].flat_map(x => looking.colours_near(tab, x, 150.0))
}

// Takes one step of the page, and pauses before the car has moved.
fn open_and_look(tab: BrowserTab, step: fn()) -> List<TestColor> {
  step()
  tab.click("Pause")
  wait(500ms)
  crane_picture(tab)
}

test "the paper shows the day that was opened, pixel for pixel, by glovebox or by reload" {
  set_time_limit(20m)
  tab = open_page(kept: [after(Journey(7), [:drive(8000), :drive(8000)]), our_day(2)])
  with_fairy = open_and_look(tab, () => {
    tab.set_gpu_drawing(true)
    tab.reload()
  })

  open_the_other = ["Glovebox", "Open Road 7, 9:30 am"]
  without = open_and_look(tab, () => for button in open_the_other { tab.click(button) })
  again = open_and_look(tab, () => for button in open_the_other { tab.click(button) })
  expect without != with_fairy and again == with_fairy
}

test "a tab that's behind can open the rest of its day, but can't throw it away" {
  set_time_limit(20m)
  one = open_page(kept: [first_stop()])
  one.click("Pause")
  other = open_page()
  hurry_to(other, "11:45 am")
  other.close()
  expect whereabouts(one) == "10:45 am, stopped for petrol"
  expect listed(one).size == 1 and not one.is_visible("Open now")
  expect not one.is_visible("Throw away Road 7, 11:45 am")

  one.click("Open Road 7, 11:45 am")
  expect whereabouts(one).starts_with("11:45 am")
  expect listed(one).size == 1 and one.is_visible("Open now") and stored_days(one).size == 1
  expect one.count(css(".glovebox li button")) == 0
}

test "whatever the glovebox has of the open day that this tab doesn't show, its row can be opened" {
  set_time_limit(20m)
  one = open_page(kept: [our_day(7)])
  one.click("Pause")
  other = open_page()

  // The other tab gets ahead by a word, by reaching the stop, and by leaving it.
  for button in ["Ferry!", "", "Drive on"] {
    if button == "" { wait(9s) } else { other.click(button) }
    expect listed(one).size == 1 and not one.is_visible("Open now")
    expect one.texts(css(".glovebox li button")) == ["Open"]
    one.click(css(".glovebox li button"))
    one.click("Pause")
    shown = css(".whereabouts, .front-seat [role=status]")
    expect one.texts(shown) == other.texts(shown)
    expect listed(one).size == 1 and one.is_visible("Open now")
  }
}
