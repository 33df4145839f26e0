// The page's tests of getting at a picture's story.
import test_tabs { css, wait }
import ./helpers/days { whole_day }
import ./helpers/looking { drive_to_the_crane, open_to_look, story_at }
import ./helpers/tabs { hurry_to, open_page, stories }
import ./rules/day
import ./rules/seating
import ./rules/story

with test_tabs

test "pointing at a picture tells its story, and blank paper has none" {
  set_time_limit(20m)
  tab = drive_to_the_crane()
  expect story_at(tab, -250.0, 50.0)
    == "9:00 am: Nora had the left window, and saw a clock tower and a cat."
  expect story_at(tab, -100.0, 150.0)
    .starts_with("9:15 am: Pip heard “Crane!” and drew a gigantic bird.")
  expect story_at(tab, -400.0, 50.0).starts_with("Whoever sits in the middle")
  expect story_at(tab, -1.0, 50.0).starts_with("Whoever sits in the middle")
}

test "on road 7, with a ferry called at 9:00, each band at 9:15 has its own story" {
  set_time_limit(20m)
  tab = open_page("/?seed=7")
  tab.click("Ferry!")
  wait(8500ms)
  expect tab.texts(css(".nora .bubble")) == ["Crane!"]
  told = stories(tab)
  expect told[3] == "9:15 am: Nora had the left window, and saw a building site and a clock tower."
  expect told[4].starts_with(
    "9:15 am: Pip heard “Crane!” and “Ferry!” and drew a gigantic bird and a fairy."
  )
  expect told[5] == "9:15 am: Theo had the right window, and saw a camper van and a dog."
}

test "the keys alone can get at a picture's story" {
  set_time_limit(20m)
  tab = drive_to_the_crane()
  for _ in 0..2 { tab.press("down") }
  expect tab.texts(css(".caption"))[0].starts_with("9:15 am: Pip heard “Crane!”")
  expect tab.is_disabled("Back to the car")
}

test "the keys reach every picture's story in turn, on a phone or a wide screen, in either view" {
  set_time_limit(20m)
  tab = open_to_look()
  hurry_to(tab, "11:15 am")
  tab.resize(each(360, 1400), 600)
  day_so_far = whole_day(1, seating.at_breakfast)
  stories = List.filled_by(30, i => {
    "{day.clock(i / 3)}: {story.tell(day_so_far, i / 3, seating.Seat.all[i % 3])}"
  })

  for _ in 0..2 {
    wait(500ms)
    for told in stories.reversed() + [stories[0]] {
      tab.press("up")
      expect tab.texts(css(".caption")) == [told]
    }

    for told in stories[1..] + [stories[29]] {
      tab.press("down")
      expect tab.texts(css(".caption")) == [told]
    }

    // The pointer takes over from the keys, and leaves nothing behind when it goes.
    tab.hover(css("canvas"))
    tab.click("The whole day")
  }
}
