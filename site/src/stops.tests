// The page's tests of a petrol stop: the seats, the count, taking a hand and the squabble.
import test_tabs { BrowserTab, becomes_true, css, wait }
import ./helpers/days { first_stop, link_to }
import ./helpers/looking { drive_to_the_pumps, hue_near, open_to_look, redraw, roughness, shirts }
import ./helpers/tabs { hurry_to, open_page, order, phone, visit, whereabouts }

with test_tabs

test "at a petrol stop the viewer moves Pip to a window, and the styles change places" {
  set_time_limit(20m)
  tab = drive_to_the_pumps()
  tab.drag(css(".sitter.pip"), css(".sitter.nora"))
  wait(30s)
  expect tab.texts(css(".sitter strong")) == ["Pip", "Nora", "Theo"]
  tab.click("Drive on")
  wait(7500ms)
  redraw(tab)
  expect tab.texts(css(".name")) == ["Pip, 4", "Nora, 11", "Theo, 8"]
  expect shirts(tab) == [:yellow, :green, :red]

  // Wax leaves specks of bare paper in the sky, and a wash is smooth.
  expect roughness(tab, -290.0, 10.0) > 3 * roughness(tab, -290.0, 115.0)
  expect hue_near(tab, -290.0, 115.0) != :blank
}

test "the arrow keys move a child who has been picked up, and not the paper or the story" {
  set_time_limit(20m)
  tab = open_to_look()
  hurry_to(tab, "10:45 am, stopped")
  tab.focus("Move Theo")
  for key in ["space", "up", "up", "down", "space"] { tab.press(key) }
  expect tab.texts(css(".sitter strong")) == ["Nora", "Theo", "Pip"]
  expect tab.texts(css(".caption"))[0].starts_with("Whoever sits in the middle")
}

test "at a petrol stop a squabble frees the middle child, whether it's allowed or just breaks out" {
  set_time_limit(20m)
  tab = drive_to_the_pumps()
  if each(true, false) { tab.click("Let them squabble") } else { wait(21s) }
  expect tab.is_visible("NOT FAIR!") and not tab.is_visible("Drive on")
  wait(4s)
  expect tab.texts(css(".name"))[1] != "Pip, 4" and not tab.is_visible("NOT FAIR!")
}

test "on a touch screen that's left alone, they squabble after 20 seconds" {
  set_time_limit(20m)
  tab = open_page(link_to(first_stop()), device: phone(390, 664))
  tab.set_frame_rate(1)
  wait(19s)
  expect tab.is_visible("Drag them into order, or they'll squabble in 1 s.")
  wait(1s)
  expect tab.is_visible("NOT FAIR!")
}

test "a pause holds a stop's count where it is" {
  set_time_limit(20m)
  tab = open_page(link_to(first_stop()))
  tab.set_frame_rate(1)
  wait(5s)
  tab.click("Pause")
  wait(1m)
  expect tab.is_visible("Drag them into order, or they'll squabble in 15 s.")
  tab.click("Pause")
  wait(14s)
  expect tab.is_visible("Drag them into order, or they'll squabble in 1 s.")
  wait(1s)
  expect tab.is_visible("NOT FAIR!")
}

test "a pause doesn't hold a squabble, and the car then waits at the start of the next leg" {
  set_time_limit(20m)
  tab = open_page(link_to(first_stop()))
  for button in ["Let them squabble", "Pause"] { tab.click(button) }
  expect ["nora", "theo", "pip"].flat_map(name => tab.texts(css(".{name} .bubble")))
    == ["I'm the eldest!", "Get off! I was here first!", "NOT FAIR!"]
  wait(1m)
  expect whereabouts(tab) == "11:00 am, in the mountains" and order(tab)[1] != "Pip"
  tab.click("Pause")
  wait(7500ms)
  expect whereabouts(tab) == "11:00 am, in the mountains"
  wait(500ms)
  expect whereabouts(tab) == "11:15 am, in the mountains"
}

fn is_counting_down(tab: BrowserTab) -> Bool {
  tab.has_text(css(".roadside"), "they'll squabble in")
}

test "seats stay as the viewer left them after a look back, and the next stop counts down afresh" {
  set_time_limit(20m)
  tab = drive_to_the_pumps()
  tab.set_frame_rate(2)
  tab.drag(css(".sitter.pip"), css(".sitter.nora"))
  if each(true, false) {
    tab.click("The whole day")
  } else {
    tab.type("Scroll through the day", "0")
  }

  wait(1s)
  tab.click("Back to the car")
  wait(1m)
  expect tab.texts(css(".whereabouts")) == ["10:45 am, stopped for petrol"]
  expect tab.texts(css(".sitter strong")) == ["Pip", "Nora", "Theo"] and not is_counting_down(tab)

  // The next leg takes 64 seconds.
  tab.click("Drive on")
  wait(83s)
  expect tab.texts(css(".whereabouts")) == ["12:45 pm, stopped for petrol"]
    and is_counting_down(tab)
  wait(2s)
  expect tab.is_visible("NOT FAIR!")
  wait(4s)
  expect tab.texts(css(".name"))[1] != "Nora, 11" and not tab.is_visible("NOT FAIR!")
}

type TakingHand = drag | point | focus

fn take_hand(tab: BrowserTab, way: TakingHand) {
  match way {
    :drag => tab.drag(css(".sitter.pip"), css(".sitter.nora"))
    :point => tab.hover(css(".roadside h2"))
    :focus => tab.focus("Move Pip")
  }
}

// All that can happen at a stop, short of moving someone or leaving.
type Diversion =
  | whole_day
  | slider
  | wheel
  | arrow_key
  | home_key
  | pause
  | call_out
  | resize
  | lost_gpu

fn divert(tab: BrowserTab, diversion: Diversion) {
  match diversion {
    :whole_day => tab.click("The whole day")
    :slider => tab.type("Scroll through the day", "100")
    :wheel => {
      tab.point_at(css("canvas"), 50.0, 50.0)
      tab.scroll_by(css("canvas"), 0.0, -200.0)
    }
    :arrow_key => tab.press_in("Pause", "left")
    :home_key => tab.press_in("Pause", "home")
    :pause => for _ in 0..2 { tab.click("Pause") }
    :call_out => tab.click("Ferry!")
    :resize => tab.resize(700, 700)
    :lost_gpu => tab.lose_gpu(missing_for: 1s)
  }

  wait(if diversion == :lost_gpu { 5s } else { 1s })
  if not tab.is_disabled("Back to the car") { tab.click("Back to the car") }
}

test "once the viewer has taken a hand, nothing but their say ends a stop" {
  set_time_limit(20m)
  tab = drive_to_the_pumps()
  tab.set_frame_rate(2)
  expect is_counting_down(tab)
  take_hand(tab, each(TakingHand.all))
  order = tab.texts(css(".sitter strong"))
  for diversion in Diversion.all {
    divert(tab, diversion)
    expect tab.is_visible("Drive on") and not is_counting_down(tab)
  }

  wait(25s)
  expect tab.texts(css(".sitter strong")) == order
}

test "the hand that was taken at one stop is forgotten after a squabble, and on a new day" {
  set_time_limit(20m)
  tab = drive_to_the_pumps()
  tab.set_frame_rate(2)
  take_hand(tab, :drag)
  tab.click(each("Let them squabble", "Start again on another road"))
  tab.click("Drive faster")
  expect becomes_true(30s, () => tab.is_visible("Drive on"))
  expect tab.is_visible("Drag them into order, or they'll squabble in 20 s.")
}

fn expect_to_stay(tab: BrowserTab) {
  expect tab.is_visible("Drag them into order.")
  wait(1m)
  expect whereabouts(tab) == "10:45 am, stopped for petrol"
  expect order(tab) == ["Nora", "Pip", "Theo"]
}

test "a tap on the heading stops the count, and so does a finger that rests on Pip" {
  set_time_limit(20m)
  tab = open_page(link_to(first_stop()), device: phone(390, 664))
  tab.set_frame_rate(1)
  expect tab.is_visible("Drag them into order, or they'll squabble in 20 s.")
  if each(true, false) {
    tab.tap(css(".roadside h2"))
  } else {
    tab.finger_down(css(".sitter.pip"), 20.0, 10.0)
  }

  expect_to_stay(tab)
}

// Each touch is cut short, so that it's the press that counts, and not a click or a focus.
test "a press on any part of a stop's card is taking a hand" {
  set_time_limit(20m)
  tab = open_page(link_to(first_stop()), device: phone(390, 664))
  parts = tab.bounding_boxes(css(".roadside, .roadside :is(h2, li, .sitter, button, .muted)"))
  for part in parts {
    expect tab.is_visible("Drag them into order, or they'll squabble in 20 s.")
    frame = tab.bounding_box(css(".roadside"))
    tab.finger_down(css(".roadside"), part.x - frame.x + 4.0, part.y - frame.y + part.height / 2.0)
    expect tab.is_visible("Drag them into order.")
    tab.cancel_touch()
    visit(tab, link_to(first_stop()))
  }
}

// All that can come between the viewer and a stop's card.
type Absence = other_tab | word_list | glovebox | whole_day | look_back | lost_gpu

fn stay_away(tab: BrowserTab, absence: Absence, time: Duration) {
  match absence {
    :other_tab => tab.hide()
    :word_list => tab.click("More…")
    :glovebox => tab.click("Glovebox")
    :whole_day => tab.click("The whole day")
    :look_back => tab.type("Scroll through the day", "0")
    :lost_gpu => tab.lose_gpu(missing_for: time)
  }

  wait(time)
  match absence {
    :other_tab => tab.show()
    :word_list | :glovebox => tab.press("escape")
    :whole_day | :look_back => tab.click("Back to the car")
    :lost_gpu => _ = becomes_true(5s, () => tab.is_visible("Drive on"))
  }
}

test "a stop waits for a viewer who can't get at its card, and then gives them 20 seconds afresh" {
  set_time_limit(20m)
  tab = open_to_look()
  hurry_to(tab, "10:45 am, stopped")
  tab.set_frame_rate(1)
  tab.click("Pause")
  for absence in Absence.all {
    wait(2s)
    stay_away(tab, absence, 21s)
    expect tab.is_visible("Drag them into order, or they'll squabble in 20 s.")
  }

  wait(21s)
  expect tab.is_visible("NOT FAIR!")
}
