// Helpers for tests that look at the picture. They work out where things should be from the
// paper's measurements, written out here, and not from the code that draws it.
import test_tabs { BrowserTab, TestColor, css, wait }
import ./tabs { Device, open_page, our_laptop }

// Opens the page at 9:00, with its canvas at the size that the tests' places are chosen for.
pub fn open_to_look(address: Str = "/", browser: Str = "tab") -> BrowserTab {
  tab = open_page(address, device: Device { ..our_laptop, browser }, frame_rate: 4)
  size_canvas(tab)
  tab
}

// Drives to half a second into 9:15, which is the crane's stretch on every road.
pub fn drive_to_the_crane(address: Str = "/", browser: Str = "tab") -> BrowserTab {
  tab = open_to_look(address, browser: browser)
  wait(8s)
  tab
}

// Drives road 1 to 10:45, where the stop's count has just begun.
pub fn drive_to_the_pumps() -> BrowserTab {
  tab = drive_to_the_crane()
  wait(56s)
  tab
}

// Enlarges a window that's 400 high, until its canvas is 900 by 520.
fn size_canvas(tab: BrowserTab) {
  bars = 400.0 - tab.bounding_box(css("canvas")).height
  tab.resize(900, 520 + bars.round().to_int_clamped())
}

// Drawing in software is slow, so it's off between looks. Whatever was painted meanwhile is missing
// from the page's textures, and a change of size has it paint them afresh.
pub fn redraw(tab: BrowserTab, frames: Int = 2) {
  tab.set_gpu_drawing(false)
  tab.resize(900, 400)
  wait(250ms)
  tab.set_gpu_drawing(true)
  size_canvas(tab)
  wait(250ms * frames)
}

// The canvas's pixel for a place that's `x` units right of the roll, and `y` down the sheet.
pub fn pixel_at(tab: BrowserTab, x: F64, y: F64) -> (F64, F64) {
  canvas = tab.bounding_box(css("canvas"))
  scale = canvas.height / 327.0
  (canvas.width + (x - 97.0) * scale, (y + 6.0) * scale)
}

// The colours at nine spots round a place, since a crayon leaves gaps.
pub fn colours_near(tab: BrowserTab, x: F64, y: F64) -> List<TestColor> {
  (across, down) = pixel_at(tab, x, y)
  List.filled_by(
    9,
    i => tab.color_at(css("canvas"), across + F64(i % 3 - 1) * 3.0, down + F64(i / 3 - 1) * 3.0),
  )
}

pub type Hue = blank | dark | red | yellow | green | blue | purple

pub fn hue_of(colour: TestColor) -> Hue {
  (r, g, b) = (colour.r, colour.g, colour.b)
  if min(r, min(g, b)) > 225 { return :blank }
  if max(r, max(g, b)) < 110 { return :dark }
  if b >= r and b >= g {
    return if r > g + 15 { :purple } else { :blue }
  }

  if g >= r { return :green }
  if r - g > g - b { :red } else { :yellow }
}

// The commonest hue near a place. It's blank only if every spot is.
pub fn hue_near(tab: BrowserTab, x: F64, y: F64) -> Hue {
  hues = colours_near(tab, x, y).map(hue_of).filter(hue => hue != :blank)
  hues.max_by(hue => hues.count(other => other == hue)) else :blank
}

// The typical change in red from one pixel to the next, along a row that starts at a place.
pub fn roughness(tab: BrowserTab, x: F64, y: F64) -> Int {
  (across, down) = pixel_at(tab, x, y)
  reds = List.filled_by(41, i => tab.color_at(css("canvas"), across + F64(i), down).r)
  List.filled_by(40, i => (reds[i + 1] - reds[i]).abs()).sorted()[20]
}

// Nora wears a green-blue cardigan, Pip a yellow shirt and Theo a red one.
pub fn shirts(tab: BrowserTab) -> List<Hue> {
  [84.0, 189.0, 294.0].map(y => hue_near(tab, 39.0, y))
}

// The line under the canvas, with the pointer at a place.
pub fn story_at(tab: BrowserTab, x: F64, y: F64) -> Text {
  (across, down) = pixel_at(tab, x, y)
  tab.point_at(css("canvas"), across, down)
  tab.texts(css(".caption"))[0]
}
