// The page's tests of keeping a day, and coming back to it.
import json
import test_tabs { BrowserTab, css, wait }
import ./helpers/days { after, any_day, first_stop, link_to, monday, our_day }
import ./helpers/looking { open_to_look }
import ./helpers/tabs {
  blank_tab, has_both_fairies, hurry_to, listed, open_page, order, reload, stored_days, stories,
  visit, whereabouts,
}
import ./page/kept_days { Kept }
import ./rules/journey { Journey }

with test_tabs

test "a reload comes back to the start of 11:30, with its calls spoken and its word waiting" {
  set_time_limit(20m)
  tab = open_to_look("/?seed=7")
  tab.click("Ferry!")
  hurry_to(tab, "10:45 am, stopped")
  for button in ["Pause", "Drive faster"] { tab.click(button) }
  tab.drag(css(".sitter.pip"), css(".sitter.nora"))
  tab.click("Drive on")
  wait(22s)
  tab.click("More…")
  tab.click(css("[role=option]", text: "Ferry!"))
  expect not tab.is_visible("Turbine!")

  reload(tab)
  expect whereabouts(tab) == "11:30 am, in the mountains" and order(tab) == ["Pip", "Nora", "Theo"]
  expect tab.texts(css(".theo .bubble")) == ["Turbine!"]
  expect tab.is_visible("Nora will hear “Ferry!” after this picture.")
  wait(8500ms)
  tab.click("Pause")
  expect has_both_fairies(tab) and stored_days(tab).size == 1
}

test "a reload at a stop keeps the seats and the hand that was taken" {
  set_time_limit(20m)
  tab = open_page(kept: [first_stop()])
  tab.drag(css(".sitter.pip"), css(".sitter.nora"))
  reload(tab)
  wait(1m)
  expect whereabouts(tab) == "10:45 am, stopped for petrol"
  expect order(tab) == ["Pip", "Nora", "Theo"] and tab.is_visible("Drag them into order.")
  expect tab.count(css(".bubble")) == 0
}

test "a reload at a stop that was left alone starts the count again" {
  set_time_limit(20m)
  tab = open_page(kept: [first_stop()])
  wait(15s)
  expect tab.is_visible("Drag them into order, or they'll squabble in 5 s.")
  reload(tab)
  expect tab.is_visible("Drag them into order, or they'll squabble in 20 s.")
}

test "the same road again is a new day, and the finished one keeps its fairy" {
  set_time_limit(20m)
  tab = open_page(kept: [our_day(47)])
  wait(9s)
  reload(tab)
  expect whereabouts(tab) == "8:45 pm, at Nan's, and all asleep"
  tab.click("Drive the same road again")
  reload(tab)
  expect whereabouts(tab) == "9:00 am, in town" and stored_days(tab).size == 1
  wait(17s)
  reload(tab)
  expect whereabouts(tab) == "9:30 am, in town"
  expect stories(tab)[4].starts_with("9:15 am: Pip heard “Crane!” and drew a gigantic bird.")
  expect stored_days(tab).map(kept => kept.seed) == [7, 7]
  expect stored_days(tab).has(our_day(48).diary(monday - 24h))
}

test "an address opens the day last opened on its road, or of all, or else begins one" {
  set_time_limit(20m)
  road_1 = after(Journey(1), [:drive(8000)])
  tab = open_page(kept: [our_day(4), our_day(2), road_1, any_day(9, 1, [])])
  expect tab.address() == "/?seed=9" and whereabouts(tab) == "10:45 am, stopped for petrol"
  for (address, shown, clock) in [
    ("/?seed=7", "/?seed=7", "9:30 am"),
    ("/?seed=5", "/?seed=5", "9:00 am"),
    ("/", "/?seed=7", "9:30 am"),
    ("/?seed=1", "/?seed=1", "9:15 am"),
    ("/?seed=road", "/?seed=1", "9:15 am"),
  ] {
    tab.visit(address)
    expect tab.address() == shown and whereabouts(tab) == "{clock}, in town"
  }

  expect stored_days(tab).size == 4
}

fn middles(tab: BrowserTab) -> List<Text> {
  stored_days(tab).map(kept => kept.seatings.map(seats => seats.middle.title).join(" ")).sorted()
}

test "two tabs that take one day different ways each keep their own painting" {
  set_time_limit(20m)
  one = open_page("/?seed=7", kept: [after(first_stop(), [:take_hand])])
  other = open_page("/?seed=7")
  expect whereabouts(other) == "10:45 am, stopped for petrol"
  one.drag(css(".sitter.pip"), css(".sitter.nora"))
  one.click("Drive on")

  // The tab that's behind comes back to its own place, and doesn't set the day back.
  reload(other)
  expect whereabouts(other) == "10:45 am, stopped for petrol" and middles(one) == ["Pip Nora"]
  other.drag(css(".sitter.pip"), css(".sitter.theo"))
  other.click("Drive on")
  wait(9s)
  for tab in [one, other] { tab.reload() }
  wait(500ms)
  expect [one, other].all(tab => whereabouts(tab).starts_with("11:15 am"))
  expect order(one) == ["Pip", "Nora", "Theo"] and order(other) == ["Nora", "Theo", "Pip"]
  expect middles(one) == ["Pip Nora", "Pip Theo"]
}

test "two tabs that drive at once share a day, until one of them calls a word" {
  set_time_limit(20m)
  one = open_page(kept: [our_day(2)])
  other = open_page()
  wait(9s)
  expect stored_days(one).map(kept => kept.words.size) == [4]
  other.click("Fork!")
  wait(8s)
  expect stored_days(one).map(kept => kept.words[4]?.spelling else "").sorted() == ["", "fork"]
}

test "a kept day that can't be read spoils no other, and isn't written over" {
  set_time_limit(20m)
  tab = open_page(kept: [our_day(3)])
  whole = json.encode(Kept { id: "1", diary: our_day(9).diary(monday), opened: monday + 1h })
  against_the_rules = whole.replace("[null,", `["ewe",`)
  tab.store(:unsent, "day/1", against_the_rules)
  tab.store(:unsent, "day/2", whole[..40])
  tab.store(:tab, "bookmark", "[")
  reload(tab)
  expect whereabouts(tab) == "9:45 am, in town"

  tab.store(:unsent, "day/0", "spilt")
  wait(8s)
  expect stored_days(tab).map(kept => kept.words.size) == [5]
  expect tab.stored(:unsent, "day/0") == "spilt"
    and tab.stored(:unsent, "day/1") == against_the_rules
}

test "a browser that can't save says so and drives on, and catches up once it can" {
  set_time_limit(20m)
  tab = blank_tab()
  tab.set_storage_full(true)
  tab.visit("/?seed=7")
  wait(17s)
  expect whereabouts(tab) == "9:30 am, in town" and stored_days(tab).is_empty()
  expect tab.is_visible("This browser can't keep the day.")
  tab.set_storage_full(false)
  if each(true, false) { tab.click("Try again") } else { wait(8s) }
  expect stored_days(tab).size == 1 and not tab.is_visible("This browser can't keep the day.")
}

test "a browser that can't save says so again for each new day" {
  set_time_limit(20m)
  tab = open_page(kept: [our_day(1)])
  tab.set_storage_full(true)
  for _ in 0..2 {
    wait(9s)
    expect tab.is_visible("This browser can't keep the day.")
    tab.click("Dismiss")
    tab.click("Start again on another road")
  }
}

test "throwing a day away makes room for the one that couldn't be kept" {
  set_time_limit(20m)
  tab = open_page("/?seed=9")
  wait(17s)
  tab.set_storage_full(true)
  visit(tab, "/?seed=7")
  wait(17s)
  tab.click("Pause")
  expect whereabouts(tab) == "9:30 am, in town"
  expect tab.is_visible("This browser can't keep the day.")
  expect listed(tab).size == 1
  tab.click("Throw away Road 9, 9:30 am")
  tab.set_storage_full(false)
  tab.click("Throw it away")
  expect listed(tab).size == 1 and listed(tab)[0].starts_with("Road 7, 9:30 am")
  expect tab.is_visible("Open now")
  tab.click("Close")
  expect not tab.is_visible("This browser can't keep the day.")
}

test "going Back to a day counts as opening it" {
  set_time_limit(20m)
  tab = open_page("/?seed=7")
  wait(17s)
  tab.click("Pause")
  visit(tab, "/?seed=9")
  wait(9s)
  tab.back()
  expect tab.address() == "/?seed=7" and whereabouts(tab) == "9:30 am, in town"
  expect listed(tab).map(row => Text(row.cut_text(" Begun").0))
    == ["Road 7, 9:30 am", "Road 9, 9:15 am"]
  other = open_page()
  expect other.address() == "/?seed=7" and whereabouts(other) == "9:30 am, in town"
}

test "Back and Forward find the day that was left there, and a reload keeps it" {
  set_time_limit(20m)

  // The first day isn't kept yet, and only the last is on another road.
  tab = open_page("/?seed=7")
  var shown: List<Text> = [whereabouts(tab)]
  for journey in [our_day(3), first_stop(), any_day(9, 2, [])] {
    tab.visit(link_to(journey))
    shown.push(whereabouts(tab))
  }

  var place = 3
  for step in [-1, -1, 1, -1, -1, 1, 1, 1] {
    if step < 0 { tab.back() } else { tab.forward() }
    place += step
    expect whereabouts(tab) == shown[place]
    tab.reload()
    expect whereabouts(tab) == shown[place]
  }

  expect stored_days(tab).size == 3
}
