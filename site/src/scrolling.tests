// The page's tests of looking back over the day.
import test_tabs { css, wait }
import ./helpers/looking { drive_to_the_pumps, hue_near, redraw }

with test_tabs

test "the slider, a drag and the wheel all scroll back to the morning's pictures" {
  set_time_limit(20m)
  tab = drive_to_the_pumps()
  tab.type("Scroll through the day", "0")
  redraw(tab)
  expect not tab.is_visible("Drive on")

  // The canvas is 566 units wide, so the sheet starts 463 left of the roll, and its title
  // takes 200.
  expect hue_near(tab, -467.0, 150.0) == :dark
  expect hue_near(tab, -397.5, 262.0) == :red  // The I in Theo's WINDOW
  expect hue_near(tab, -58.0, 140.0) == :blue  // The crane's wing

  tab.scroll_by(css("canvas"), 0.0, 159.0)
  wait(250ms)
  expect hue_near(tab, -158.0, 140.0) == :blue

  tab.point_at(css("canvas"), 400.0, 200.0)
  tab.pointer_down()
  tab.point_at(css("canvas"), 241.0, 200.0)
  wait(250ms)
  tab.pointer_up()
  expect hue_near(tab, -258.0, 140.0) == :blue

  tab.click("Back to the car")
  expect tab.is_visible("Drive on")
}

test "the whole day is laid out leg by leg, and a tap goes to that part of it" {
  set_time_limit(20m)
  tab = drive_to_the_pumps()
  tab.click("The whole day")
  redraw(tab)

  // The bird is in the first of six legs, the second is still blank, and the table shows between.
  expect hue_near(tab, -415.0, 76.0) == :blue
  expect hue_near(tab, -100.0, 84.0) == :blank
  expect hue_near(tab, -186.0, 84.0) == :dark

  tab.set_gpu_drawing(false)
  tab.point_at(css("canvas"), 15.0, 140.0)
  tab.pointer_down()
  tab.pointer_up()
  expect tab.value("Scroll through the day") == "0"
  expect tab.attribute("The whole day", "aria-pressed") == "false"
}
