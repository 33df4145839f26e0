// The page's tests of the pictures on the canvas, pixel by pixel.
import test_tabs { BrowserTab, wait }
import ./helpers/looking { drive_to_the_crane, drive_to_the_pumps, hue_near, redraw }

with test_tabs

// The paper moves 150 units in 8 seconds. So about 8 seconds into the second stretch, the first
// panel begins 450 units left of the roll, and the second 300.
fn first_two_panels() -> BrowserTab {
  tab = drive_to_the_crane()
  wait(7s)
  redraw(tab)
  tab
}

test "a shout of crane puts a building site in one band and a gigantic bird in the next" {
  set_time_limit(20m)
  tab = first_two_panels()
  jib = looking.colours_near(tab, -230.0, 233.0).map(looking.hue_of)
  expect jib.has(:yellow) and jib.has(:dark)      // Theo's jib and its struts
  expect hue_near(tab, -228.0, 280.0) == :red     // His bricks
  expect hue_near(tab, -245.0, 140.0) == :blue    // Pip's wing
  expect hue_near(tab, -252.0, 14.0) == :red      // The roof of Nora's shop
  expect hue_near(tab, -440.0, 12.0) == :blue     // Her sky
  expect hue_near(tab, -300.0, 76.0) == :green    // Her grass, across the join of two panels
  expect hue_near(tab, -228.0, 204.0) == :purple  // Pip's caption
  expect hue_near(tab, -434.0, 63.0) == :green    // A tree that Nora saw
  expect hue_near(tab, -171.0, 179.0) == :blue    // A toy block that Pip was told of
  for y in [50.0, 155.0, 260.0] { expect hue_near(tab, -135.0, y) == :blank }
}

test "strokes appear as time passes" {
  set_time_limit(20m)
  tab = drive_to_the_crane()
  redraw(tab, frames: 1)
  expect hue_near(tab, -108.0, 140.0) == :blank
  tab.set_frame_rate(2)
  wait(4s)
  expect hue_near(tab, -183.0, 140.0) == :blue
}

test "Pip's pumpkin has moved aside for a cat that's three quarters of its band high" {
  set_time_limit(20m)
  tab = drive_to_the_pumps()
  tab.click("Drive on")
  wait(2s)
  redraw(tab)
  expect hue_near(tab, -305.0, 160.0) is :red | :yellow  // The pumpkin

  // The cat's ear, whiskers, chest and haunch, and the paper below it
  expect [113.0, 130.0, 150.0, 167.0, 178.0].map(y => hue_near(tab, -235.0, y))
    == [:red, :dark, :yellow, :yellow, :blank]
}

test "the painting comes back after the GPU is lost" {
  set_time_limit(20m)
  tab = first_two_panels()
  tab.lose_gpu(missing_for: 1s)
  wait(2750ms)
  expect hue_near(tab, -260.0, 14.0) == :red
}
