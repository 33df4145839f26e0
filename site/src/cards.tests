// The page's tests of the two cards, at a petrol stop and at Nan's, in small windows and by touch.
import test_tabs { BoundingBox, BrowserTab, css, wait }
import ./days { order, whereabouts }
import ./looking
import ./rules/diary { any_day, monday }
import ./rules/journey { Journey }

with test_tabs

const card = css(".roadside")

data Device { width: Int, height: Int, has_touch: Bool }

fn phone(width: Int, height: Int) -> Device { Device { width, height, has_touch: true } }
fn laptop(width: Int, height: Int) -> Device { Device { width, height, has_touch: false } }

fn open_on(device: Device, journey: Journey) -> BrowserTab {
  tab = looking.blank_tab()
  if device.has_touch { tab.add_touch_screen() }
  tab.resize(device.width, device.height)
  tab.visit("/#" + journey.diary(monday).code())
  wait(500ms)
  tab
}

fn first_stop() -> Journey { any_day(7, 1, []) }

fn Device.press(self, tab: BrowserTab, target: Str) {
  if @has_touch { tab.tap(target) } else { tab.click(target) }
}

// A finger has to rest on a row to lift it.
fn Device.drag(self, tab: BrowserTab, row: Str, to: Str) {
  if not @has_touch { return tab.drag(row, to) }
  tab.finger_down(row, 20.0, 10.0)
  wait(1s)
  tab.finger_move(css(".roadside ul"), 80.0, tab.bounding_box(to).y - list_top(tab) + 5.0)
  wait(500ms)
  tab.finger_up()
  wait(500ms)
}

fn list_top(tab: BrowserTab) -> F64 { tab.bounding_box(css(".roadside ul")).y }

test "in a small window, Pip can be moved, and either button leaves the stop" {
  set_time_limit(20m)
  device =
    each(phone(844, 390), phone(320, 568), phone(640, 360), phone(667, 375), laptop(1280, 400))
  tab = open_on(device, first_stop())
  device.drag(tab, css(".sitter.pip"), css(".sitter.nora"))
  expect order(tab) == ["Pip", "Nora", "Theo"]
  button = each("Drive on", "Let them squabble")
  device.press(tab, button)
  wait(4s)
  expect whereabouts(tab).starts_with("11:00 am")
  if button == "Drive on" {
    expect order(tab) == ["Pip", "Nora", "Theo"]
  } else {
    expect order(tab)[1] != "Nora"
  }
}
