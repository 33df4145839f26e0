// The page's tests of setting off and driving. Each other subject has a file beside this one.
import test_tabs { css, open_tab, wait }
import ./helpers/looking { drive_to_the_crane, drive_to_the_pumps, hue_near, redraw, story_at }
import ./helpers/tabs { hurry_to }

with test_tabs

test "the keys pause the car, hurry it, and scroll" {
  set_time_limit(20m)
  tab = drive_to_the_crane()
  tab.press("p")
  wait(9s)
  expect tab.texts(css(".whereabouts")) == ["9:15 am, in town"]
  tab.press("p")
  tab.press("f")
  wait(9s)
  expect tab.texts(css(".whereabouts")) == ["10:00 am, in town"]
  tab.press("left")
  wait(500ms)
  expect not tab.is_disabled("Back to the car")
  tab.press("end")
  expect tab.is_disabled("Back to the car")
}

test "the seed in the address chooses the road" {
  set_time_limit(20m)
  tab = drive_to_the_crane()
  usual = story_at(tab, -250.0, 150.0)
  redraw(tab)
  expect hue_near(tab, -275.0, 150.0) == :purple  // The bat's wing

  tab.set_gpu_drawing(false)
  tab.click("Start again on another road")
  wait(8500ms)
  redraw(tab)
  other = story_at(tab, -250.0, 150.0)
  expect other != usual and hue_near(tab, -275.0, 150.0) != :purple
  address = tab.address()
  tab.close()
  expect story_at(drive_to_the_crane(address, browser: "another"), -250.0, 150.0) == other
}

test "driving the same road again keeps the seed" {
  set_time_limit(20m)
  tab = drive_to_the_crane("/?seed=7")
  first = story_at(tab, -250.0, 50.0)
  expect first != "9:00 am: Nora had the left window, and saw a clock tower and a cat."  // Seed 1's
  hurry_to(tab, "8:45 pm, at Nan's")
  tab.click("Drive the same road again")
  wait(500ms)
  expect first.starts_with("9:00 am") and story_at(tab, -100.0, 50.0) == first
}

test "the controls and a petrol stop fit on a phone" {
  set_time_limit(20m)
  tab = drive_to_the_pumps()
  tab.resize(360, 700)
  for target in [
    "The whole day",
    "More…",
    "Start again on another road",
    "Move Pip",
    "Drive on",
    "Glovebox",
    "Copy a link",
    "Save as a picture",
  ] {
    box = tab.bounding_box(target)
    expect 0.0 <= box.x and box.x + box.width <= 360.0 and box.y + box.height <= 700.0
  }
}

test "a browser with no GPU is told so" {
  expect open_tab("/").is_visible("This page needs a browser that has WebGPU.")
}
