// The page's tests of the two cards, at a petrol stop and at Nan's, and of how they fit a window.
import test_tabs { BoundingBox, BrowserTab, css, wait }
import ./helpers/days { evening, first_stop, link_to, theo_in_the_middle }
import ./helpers/tabs { Device, laptop, open_page, order, phone, visit, whereabouts }
import ./rules/journey { Journey }

with test_tabs

const card = css(".roadside")

fn Device.press(self, tab: BrowserTab, target: Str) {
  if @has_touch { tab.tap(target) } else { tab.click(target) }
}

// A finger has to rest on a row to lift it.
fn Device.drag(self, tab: BrowserTab, row: Str, to: Str) {
  if not @has_touch { return tab.drag(row, to) }
  tab.finger_down(row, 20.0, 10.0)
  wait(1s)
  tab.finger_move(css(".roadside ul"), 80.0, tab.bounding_box(to).y - list_top(tab) + 5.0)
  wait(500ms)
  tab.finger_up()
  wait(500ms)
}

fn list_top(tab: BrowserTab) -> F64 { tab.bounding_box(css(".roadside ul")).y }

test "in a small window, Pip can be moved, and either button leaves the stop" {
  set_time_limit(20m)
  device =
    each(phone(844, 390), phone(320, 568), phone(640, 360), phone(667, 375), laptop(1280, 400))
  tab = open_page(link_to(first_stop()), device: device)
  device.drag(tab, css(".sitter.pip"), css(".sitter.nora"))
  expect order(tab) == ["Pip", "Nora", "Theo"]
  button = each("Drive on", "Let them squabble")
  device.press(tab, button)
  wait(4s)
  expect whereabouts(tab).starts_with("11:00 am")
  if button == "Drive on" {
    expect order(tab) == ["Pip", "Nora", "Theo"]
  } else {
    expect order(tab)[1] != "Nora"
  }
}

// The two least windows, some common phones and laptops, each side of the page's breakpoints, and
// some extremes.
const windows: List<(Int, Int)> = [
  (320, 568),
  (320, 600),
  (320, 1000),
  (375, 580),
  (390, 664),
  (390, 780),
  (575, 568),
  (640, 360),
  (640, 568),
  (641, 360),
  (667, 375),
  (768, 360),
  (768, 1024),
  (844, 390),
  (844, 447),
  (844, 448),
  (900, 560),
  (1280, 400),
  (1366, 700),
  (2400, 360),
]

// Runs `check` in each of those windows, with a finger or with a mouse.
fn in_any_window(journey: Journey, has_touch: Bool, check: fn(BrowserTab)) {
  tab = open_page(link_to(journey), device: Device { width: 320, height: 568, has_touch })
  tab.click("Pause")
  tab.set_frame_rate(1)
  for (width, height) in windows {
    tab.resize(width, height)
    check(tab)
  }
}

// This allows for the browser's rounding.
fn holds(outer: BoundingBox, inner: BoundingBox) -> Bool {
  outer.x - 1.0 <= inner.x
    and outer.y - 1.0 <= inner.y
    and inner.x + inner.width <= outer.x + outer.width + 1.0
    and inner.y + inner.height <= outer.y + outer.height + 1.0
}

// Each part of the card has room of its own, and scrolling brings all of it into view.
fn expect_all_within_reach(tab: BrowserTab) {
  parts = css(".roadside :is(h2, p, li, .muted), .roadside button:not(li *)")
  (frame, boxes) = (tab.bounding_box(card), tab.bounding_boxes(parts))
  expect holds(tab.bounding_box(css(".stage")), frame)
  expect not tab.overflows_horizontally(css(".roadside, .roadside button, .sitter"))
  expect boxes.all(box => boxes.count(other => other.overlaps(box)) == 1)
  expect boxes.all(box => box.height <= frame.height)

  tab.scroll_by(card, 0.0, -1000.0)
  expect tab.bounding_boxes(parts).all(box => box.y >= frame.y)
  tab.scroll_by(card, 0.0, 1000.0)
  expect tab.bounding_boxes(parts).all(box => box.y + box.height <= frame.y + frame.height)

  // Pointing fails if anything else is in the way.
  for label in tab.texts(css(".roadside button:not(li *)")) { tab.hover(label) }
}

test "in any window, every row and both buttons of a stop's card can be read and pressed" {
  set_time_limit(20m)
  in_any_window(first_stop(), each(true, false), tab => expect_all_within_reach(tab))
}

// The pictures of 8:45 pm end 150 units left of the roll, and the roll and the seat take 97. The
// canvas holds at least 397 units by 327.
fn last_pictures(tab: BrowserTab) -> BoundingBox {
  canvas = tab.bounding_box(css("canvas"))
  unit = min(canvas.width / 397.0, canvas.height / 327.0)
  BoundingBox {
    x: canvas.x + canvas.width - 397.0 * unit,
    y: canvas.y + (canvas.height - 315.0 * unit) / 2.0,
    width: 150.0 * unit,
    height: 315.0 * unit,
  }
}

fn expect_the_last_joke_in_view(tab: BrowserTab) {
  pictures = last_pictures(tab)
  expect holds(tab.bounding_box(css("canvas")), pictures)
  expect not tab.bounding_box(card).overlaps(pictures)
}

test "Nan's house and the goat are in view, as a day arrives or its link opens" {
  set_time_limit(20m)
  device =
    each(phone(390, 664), phone(390, 780), phone(844, 390), laptop(900, 560), laptop(1366, 700))
  tab = open_page(link_to(evening(7, theo_in_the_middle, 47)), device: device)
  tab.set_frame_rate(2)
  wait(8s)
  expect_the_last_joke_in_view(tab)
  visit(tab, link_to(evening(7, theo_in_the_middle, 48)))
  expect_the_last_joke_in_view(tab)

  device.press(tab, "Spread out the paper")
  expect tab.attribute("The whole day", "aria-pressed") == "true"
  device.press(tab, "The whole day")
  device.press(tab, "Drive the same road again")
  expect whereabouts(tab) == "9:00 am, in town" and tab.address() == "/?seed=7"
  visit(tab, "/?seed=7")
  device.press(tab, "Try a different road")
  expect whereabouts(tab) == "9:00 am, in town" and tab.address() != "/?seed=7"
}

// Pointing fails if anything lies over the picture.
fn last_story(tab: BrowserTab, band: F64) -> Text {
  (canvas, pictures) = (tab.bounding_box(css("canvas")), last_pictures(tab))
  tab.point_at(
    css("canvas"),
    pictures.x - canvas.x + pictures.width / 2.0,
    pictures.y - canvas.y + pictures.height * (band + 0.5) / 3.0,
  )
  tab.texts(css(".caption"))[0]
}

test "in any window, Nan's card covers none of the last pictures, and is all within reach" {
  set_time_limit(20m)
  in_any_window(evening(7, theo_in_the_middle, 48), each(true, false), tab => {
    wait(1s)
    expect_the_last_joke_in_view(tab)
    expect last_story(tab, 0.0).contains("Nan's house") and last_story(tab, 1.0).contains("goat")
    expect_all_within_reach(tab)
  })
}
