// The page's tests of the children on the back seat, and of the view from their windows.
import test_tabs { BrowserTab, TestColor, css, wait }
import ./helpers/looking { drive_to_the_crane, hue_near, redraw, shirts }
import ./helpers/tabs { hurry_to }

with test_tabs

test "the children sit on the back seat, and the middle one has no window" {
  set_time_limit(20m)
  tab = drive_to_the_crane()
  redraw(tab)
  expect shirts(tab) == [:green, :yellow, :red]
  expect [14.0, 119.0, 224.0].map(y => hue_near(tab, 26.0, y)) == [:blue, :red, :blue]
}

test "Theo's mouth is open as he shouts, and his pen is over the duck that he's drawing" {
  set_time_limit(20m)
  tab = drive_to_the_crane()
  wait(2s)
  redraw(tab)
  expect looking.colours_near(tab, 55.0, 268.0).count(colour => colour.g < 150) >= 6
  expect hue_near(tab, -63.5, 271.0) == :dark
}

fn drive_to(tab: BrowserTab, clock: Str) {
  hurry_to(tab, clock)
  tab.set_frame_rate(4)
  redraw(tab)
}

// How far down the sheet the two windows' bands begin.
const band_tops: List<F64> = [0.0, 210.0]

// A row of pixels along the top of a window, where no child's head is in the way.
fn window_sky(tab: BrowserTab, band_top: F64) -> List<TestColor> {
  (across, down) = looking.pixel_at(tab, 24.0, band_top + 8.5)
  List.filled_by(48, i => tab.color_at(css("canvas"), across + F64(i * 2), down))
}

fn is_grey(colour: TestColor) -> Bool {
  (colour.r - colour.b).abs() < 25 and (colour.r - colour.g).abs() < 25 and colour.g < 200
}

// While the car is paused, only rain moves.
fn has_falling_drops(tab: BrowserTab) -> List<Bool> {
  before = band_tops.map(top => window_sky(tab, top))
  wait(250ms)
  List.filled_by(2, i => window_sky(tab, band_tops[i]) != before[i])
}

test "on seed 7, both windows show mountains in grey rain at 12:15" {
  set_time_limit(20m)
  tab = drive_to_the_crane("/?seed=7")
  drive_to(tab, "12:15 pm")
  for top in band_tops {
    expect window_sky(tab, top).count(is_grey) > 32
    expect hue_near(tab, 89.0, top + 47.0) == :purple
  }

  expect has_falling_drops(tab) == [true, true]
}

test "on seed 7, both windows show the sea and no rain at 2:15, and are dark at 8:30" {
  set_time_limit(20m)
  tab = drive_to_the_crane("/?seed=7")
  drive_to(tab, "2:15 pm")
  for top in band_tops {
    expect window_sky(tab, top).count(is_grey) == 0
    expect [34.0, 47.0, 61.0].map(y => hue_near(tab, 89.0, top + y)) == [:blue, :blue, :yellow]
  }

  expect has_falling_drops(tab) == [false, false]
  drive_to(tab, "8:30 pm")
  for top in band_tops {
    expect [12.0, 47.0].map(y => hue_near(tab, 89.0, top + y)) == [:dark, :dark]
  }
}
