// The page's tests of the last leg, as the children drop off and the car reaches Nan's.
import test_tabs { BrowserTab, css, wait }
import ./helpers/days {
  evening, nora_in_the_middle, pip_in_the_middle, theo_in_the_middle, whole_day,
}
import ./helpers/looking { drive_to_the_crane, open_to_look, redraw, roughness }
import ./helpers/tabs {
  another_browser, hurry_to, link_from, open_page, order, reload, stored_days, stories, whereabouts,
}

with test_tabs

const goat = "heard “Nanny!” and dropped off before finishing a picture of a young goat."

fn bubble(tab: BrowserTab, name: Str) -> List<Text> { tab.texts(css(".{name} .bubble")) }

// The stories of 8:15, 8:30 and 8:45 pm, each from the top band down.
fn last_stories(tab: BrowserTab) -> List<Text> { stories(tab)[45 * 3..] }

test "on a day that's driven from 9:00, Theo calls out Nan's house, and Nora paints a goat" {
  set_time_limit(20m)
  tab = open_to_look("/?seed=7")
  hurry_to(tab, "6:45 pm, stopped")
  tab.drag(css(".sitter.pip"), css(".sitter.nora"))
  hurry_to(tab, "8:45 pm")
  expect order(tab) == ["Pip", "Nora", "Theo"] and bubble(tab, "theo") == ["Nanny!"]
  hurry_to(tab, "8:45 pm, at Nan's")
  told = last_stories(tab)
  expect told[8] == "8:45 pm: Theo had the right window, and saw Nan's house and a tractor."
  expect told[7].starts_with("8:45 pm: Nora {goat}")
  expect [told[0], told[3], told[6]].all(story => story.ends_with(": Pip was asleep."))
}

test "Theo, in the middle, draws a whale and then a goat, and Nora has Nan's house" {
  set_time_limit(20m)
  told = last_stories(open_page(kept: [evening(7, theo_in_the_middle, 48)]))
  expect told[4].starts_with("8:30 pm: Theo heard “Sails!” and drew a whale.")
  expect told[7].starts_with("8:45 pm: Theo {goat}")
  expect told[6].starts_with("8:45 pm: Nora had the left window, and saw Nan's house")
}

test "both windows call out Nan's house and paint it, over a bare middle band" {
  set_time_limit(20m)
  tab = open_page(kept: [evening(7, pip_in_the_middle, 47)])
  expect tab.texts(css(".bubble")) == ["Nanny!", "z z z", "Nanny!"]
  wait(8s)
  told = last_stories(tab)
  expect told[6].contains("saw Nan's house") and told[8].contains("saw Nan's house")
  expect told[7] == "8:45 pm: Pip was asleep."

  // The two roofs are darker than the lamplit paper between them.
  looking.redraw(tab, frames: 4)
  expect [35.0, 140.0, 253.0].map(y => {
    looking.colours_near(tab, -265.0, y).any(colour => colour.g < 140)
  }) == [true, false, true]
}

test "Theo asks if they're nearly there at 8:00, isn't tired at 8:30, and is asleep at Nan's" {
  set_time_limit(20m)
  tab = open_page(kept: [evening(7, pip_in_the_middle, 43)])
  var said = List<Text>()
  wait(6s)
  for _ in 43..48 {
    said.push("{whereabouts(tab).cut(',').0} {bubble(tab, "theo").join("")}")
    wait(8s)
  }

  expect said == [
    "7:45 pm ",
    "8:00 pm Are we nearly there yet?",
    "8:15 pm ",
    "8:30 pm I'm not even tired…",
    "8:45 pm z z z",
  ]

  expect whereabouts(tab) == "8:45 pm, at Nan's, and all asleep"
  expect tab.texts(css(".bubble")) == ["z z z", "z z z", "z z z"]
}

fn has_fairy_and_goat(tab: BrowserTab) -> Bool {
  told = last_stories(tab)
  whereabouts(tab) == "8:45 pm, at Nan's, and all asleep"
    and told[4].starts_with("8:30 pm: Theo heard “Ferry!” and drew a fairy.")
    and told[7].starts_with("8:45 pm: Theo {goat}")
}

test "Theo takes a word at 8:15 and none at 8:30, and a reload and a link bring that day back" {
  set_time_limit(20m)
  tab = open_page(kept: [evening(7, theo_in_the_middle, 45)])
  expect whereabouts(tab).starts_with("8:15 pm")
  tab.click("Ferry!")
  expect tab.is_visible("Theo will hear “Ferry!” after this picture.")
  wait(8s)
  expect whereabouts(tab).starts_with("8:30 pm") and tab.is_visible("Hush. Let them sleep.")
  wait(16s)
  link = link_from(tab)
  reload(tab)
  expect has_fairy_and_goat(tab)
  tab.close()
  expect has_fairy_and_goat(open_page(link, device: another_browser))
}

test "the same road again, after a day with the early bedtime, has the late one" {
  set_time_limit(20m)
  tab = open_page(kept: [whole_day(7, nora_in_the_middle, bedtime: :early)])
  tab.click("Drive the same road again")
  wait(9s)
  expect stored_days(tab).sorted_by(kept => kept.begun).map(kept => kept.bedtime) == [:early, :late]
}

test "by the end of the road it's dark, and the children sleep over paper that they never filled" {
  set_time_limit(20m)
  tab = drive_to_the_crane()
  tab.set_frame_rate(2)
  tab.click("Drive faster")
  for _ in 0..5 {
    wait(23s)
    tab.click("Drive on")
  }

  wait(23s)
  tab.set_frame_rate(4)
  redraw(tab, frames: 4)
  expect tab.texts(css(".whereabouts")) == ["8:45 pm, at Nan's, and all asleep"]
  expect tab.texts(css(".bubble")) == ["z z z", "z z z", "z z z"]
  unused = [-420.0, -320.0, -220.0, -120.0].flat_map(x => looking.colours_near(tab, x, 150.0))
  expect unused.all(colour => 110 < colour.g < 215) and roughness(tab, -400.0, 115.0) < 3

  // Nora's blue brush has slid off Nan's roof, and across the lamplit paper.
  expect looking.colours_near(tab, -192.0, 65.0).any(colour => colour.r < 160)
  expect looking.colours_near(tab, -192.0, 45.0).all(colour => colour.r > 200)

  tab.set_gpu_drawing(false)
  tab.click("Drive the same road again")
  expect tab.texts(css(".whereabouts")) == ["9:00 am, in town"]
}
