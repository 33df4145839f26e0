// Helpers for tests that look at the picture. They work out where things should be from the
// paper's measurements, written out here, and not from the code that draws it.
import test_tabs { BrowserTab, TestColor, css, open_blank_tab, wait }

pub fn blank_tab(browser: Str = "tab") -> BrowserTab {
  tab = open_blank_tab(browser: browser)
  tab.add_gpu()
  tab.resize(900, 400)
  tab.set_frame_rate(4)
  tab.set_gpu_drawing(false)
  tab
}

pub fn open_at_breakfast(address: Str = "/", browser: Str = "tab") -> BrowserTab {
  tab = blank_tab(browser: browser)
  tab.visit(address)
  size_canvas(tab)
  wait(500ms)
  tab
}

// Opens the page, and drives to half a second into the second stretch, which is the crane's.
pub fn open_world(address: Str = "/", browser: Str = "tab") -> BrowserTab {
  tab = open_at_breakfast(address: address, browser: browser)
  wait(8s)
  tab
}

// Hurries through any stops without changing seats, and pauses at a time of day.
pub fn hurry_to(tab: BrowserTab, clock: Str) {
  tab.set_gpu_drawing(false)
  tab.set_frame_rate(2)
  if tab.attribute("Pause", "aria-pressed") == "true" { tab.click("Pause") }
  if tab.attribute("Drive faster", "aria-pressed") == "false" { tab.click("Drive faster") }
  while not tab.texts(css(".whereabouts"))[0].starts_with(clock) {
    if tab.is_visible("Drive on") { tab.click("Drive on") }
    wait(1s)
  }

  tab.click("Pause")
}

// Enlarges a window that's 400 high, until its canvas is 900 by 520.
fn size_canvas(tab: BrowserTab) {
  bars = 400.0 - tab.bounding_box(css("canvas")).height
  tab.resize(900, 520 + bars.round().to_int_clamped())
}

// Drawing in software is slow, so it's off between looks. Whatever was painted meanwhile is missing
// from the page's textures, and a change of size has it paint them afresh.
pub fn redraw(tab: BrowserTab, frames: Int = 2) {
  tab.set_gpu_drawing(false)
  tab.resize(900, 400)
  wait(250ms)
  tab.set_gpu_drawing(true)
  size_canvas(tab)
  wait(250ms * frames)
}

// The canvas's pixel for a place that's `x` units right of the roll, and `y` down the sheet.
pub fn pixel_at(tab: BrowserTab, x: F64, y: F64) -> (F64, F64) {
  canvas = tab.bounding_box(css("canvas"))
  scale = canvas.height / 327.0
  (canvas.width + (x - 97.0) * scale, (y + 6.0) * scale)
}

// The colours at nine spots round a place, since a crayon leaves gaps.
pub fn colours_near(tab: BrowserTab, x: F64, y: F64) -> List<TestColor> {
  (across, down) = pixel_at(tab, x, y)
  List.filled_by(
    9,
    i => tab.color_at(css("canvas"), across + F64(i % 3 - 1) * 3.0, down + F64(i / 3 - 1) * 3.0),
  )
}

pub type Hue = blank | dark | red | yellow | green | blue | purple

pub fn hue_of(colour: TestColor) -> Hue {
  (r, g, b) = (colour.r, colour.g, colour.b)
  if min(r, min(g, b)) > 225 { return :blank }
  if max(r, max(g, b)) < 110 { return :dark }
  if b >= r and b >= g {
    return if r > g + 15 { :purple } else { :blue }
  }

  if g >= r { return :green }
  if r - g > g - b { :red } else { :yellow }
}

// The commonest hue near a place. It's blank only if every spot is.
pub fn hue_near(tab: BrowserTab, x: F64, y: F64) -> Hue {
  hues = colours_near(tab, x, y).map(hue_of).filter(hue => hue != :blank)
  hues.max_by(hue => hues.count(other => other == hue)) else :blank
}

// The typical change in red from one pixel to the next, along a row that starts at a place.
pub fn roughness(tab: BrowserTab, x: F64, y: F64) -> Int {
  (across, down) = pixel_at(tab, x, y)
  reds = List.filled_by(41, i => tab.color_at(css("canvas"), across + F64(i), down).r)
  List.filled_by(40, i => (reds[i + 1] - reds[i]).abs()).sorted()[20]
}
