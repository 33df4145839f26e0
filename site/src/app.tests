import test_tabs { BrowserTab, TestColor, becomes_true, css, open_tab, wait }
import ./helpers/days { whole_day }
import ./helpers/looking {
  Hue, drive_to_the_crane, drive_to_the_pumps, hue_near, open_to_look, redraw, roughness,
}
import ./helpers/tabs { hurry_to }
import ./rules/day
import ./rules/seating
import ./rules/story

with test_tabs

// The paper moves 150 units in 8 seconds. So about 8 seconds into the second stretch, the first
// panel begins 450 units left of the roll, and the second 300.
fn first_two_panels() -> BrowserTab {
  tab = drive_to_the_crane()
  wait(7s)
  redraw(tab)
  tab
}

test "a shout of crane puts a building site in one band and a gigantic bird in the next" {
  set_time_limit(20m)
  tab = first_two_panels()
  jib = looking.colours_near(tab, -230.0, 233.0).map(looking.hue_of)
  expect jib.has(:yellow) and jib.has(:dark)      // Theo's jib and its struts
  expect hue_near(tab, -228.0, 280.0) == :red     // His bricks
  expect hue_near(tab, -245.0, 140.0) == :blue    // Pip's wing
  expect hue_near(tab, -252.0, 14.0) == :red      // The roof of Nora's shop
  expect hue_near(tab, -440.0, 12.0) == :blue     // Her sky
  expect hue_near(tab, -300.0, 76.0) == :green    // Her grass, across the join of two panels
  expect hue_near(tab, -228.0, 204.0) == :purple  // Pip's caption
  expect hue_near(tab, -434.0, 63.0) == :green    // A tree that Nora saw
  expect hue_near(tab, -171.0, 179.0) == :blue    // A toy block that Pip was told of
  for y in [50.0, 155.0, 260.0] { expect hue_near(tab, -135.0, y) == :blank }
}

// Nora wears a green-blue cardigan, Pip a yellow shirt and Theo a red one.
fn shirts(tab: BrowserTab) -> List<Hue> { [84.0, 189.0, 294.0].map(y => hue_near(tab, 39.0, y)) }

test "the children sit on the back seat, and the middle one has no window" {
  set_time_limit(20m)
  tab = drive_to_the_crane()
  redraw(tab)
  expect shirts(tab) == [:green, :yellow, :red]
  expect [14.0, 119.0, 224.0].map(y => hue_near(tab, 26.0, y)) == [:blue, :red, :blue]
}

test "strokes appear as time passes" {
  set_time_limit(20m)
  tab = drive_to_the_crane()
  redraw(tab, frames: 1)
  expect hue_near(tab, -108.0, 140.0) == :blank
  tab.set_frame_rate(2)
  wait(4s)
  expect hue_near(tab, -183.0, 140.0) == :blue
}

test "the words behind the first picture are in the bubbles, on opening and on another road" {
  set_time_limit(20m)
  tab = open_to_look()
  expect tab.texts(css(".bubble")) == ["Blocks and blocks! Rainbows! Tower!", "Flats!"]
  wait(6s)
  expect tab.count(css(".bubble")) == 0
  tab.click("Start again on another road")
  expect tab.texts(css(".nora .bubble"))[0].starts_with("Blocks and blocks!")
}

test "a call shows in the bubble of the child who made it" {
  set_time_limit(20m)
  tab = drive_to_the_crane()
  expect tab.texts(css(".name")) == ["Nora, 11", "Pip, 4", "Theo, 8"]
  expect tab.texts(css(".theo .bubble")) == ["Crane!"] and tab.count(css(".bubble")) == 1
  wait(6s)
  expect tab.texts(css(".pip .bubble")) == ["Where? Where?"] and tab.count(css(".bubble")) == 1
}

test "remarks on the weather and the land show in the bubbles too, even at speed" {
  set_time_limit(20m)
  tab = drive_to_the_crane()
  tab.click("Drive faster")
  wait(3s)
  expect tab.texts(css(".bubble")) == ["A mackerel sky! House!", "Jam!"]
  wait(16s)
  tab.drag(css(".sitter.pip"), css(".sitter.nora"))
  tab.click("Drive on")
  expect tab.texts(css(".pip .bubble"))
    == ["It's all patchwork! It's raining cats and dogs! Horse!"]
  expect tab.texts(css(".theo .bubble")) == ["Fork!"] and tab.count(css(".bubble")) == 2
}

test "Theo's mouth is open as he shouts, and his pen is over the duck that he's drawing" {
  set_time_limit(20m)
  tab = drive_to_the_crane()
  wait(2s)
  redraw(tab)
  expect looking.colours_near(tab, 55.0, 268.0).count(colour => colour.g < 150) >= 6
  expect hue_near(tab, -63.5, 271.0) == :dark
}

test "Pip's pumpkin has moved aside for a cat that's three quarters of its band high" {
  set_time_limit(20m)
  tab = drive_to_the_pumps()
  tab.click("Drive on")
  wait(2s)
  redraw(tab)
  expect hue_near(tab, -305.0, 160.0) is :red | :yellow  // The pumpkin

  // The cat's ear, whiskers, chest and haunch, and the paper below it
  expect [113.0, 130.0, 150.0, 167.0, 178.0].map(y => hue_near(tab, -235.0, y))
    == [:red, :dark, :yellow, :yellow, :blank]
}

test "at a petrol stop the viewer moves Pip to a window, and the styles change places" {
  set_time_limit(20m)
  tab = drive_to_the_pumps()
  tab.drag(css(".sitter.pip"), css(".sitter.nora"))
  wait(30s)
  expect tab.texts(css(".sitter strong")) == ["Pip", "Nora", "Theo"]
  tab.click("Drive on")
  wait(7500ms)
  redraw(tab)
  expect tab.texts(css(".name")) == ["Pip, 4", "Nora, 11", "Theo, 8"]
  expect shirts(tab) == [:yellow, :green, :red]

  // Wax leaves specks of bare paper in the sky, and a wash is smooth.
  expect roughness(tab, -290.0, 10.0) > 3 * roughness(tab, -290.0, 115.0)
  expect hue_near(tab, -290.0, 115.0) != :blank
}

test "the arrow keys move a child who has been picked up, and not the paper or the story" {
  set_time_limit(20m)
  tab = open_to_look()
  hurry_to(tab, "10:45 am, stopped")
  tab.focus("Move Theo")
  for key in ["space", "up", "up", "down", "space"] { tab.press(key) }
  expect tab.texts(css(".sitter strong")) == ["Nora", "Theo", "Pip"]
  expect tab.texts(css(".caption"))[0].starts_with("Whoever sits in the middle")
}

test "at a petrol stop a squabble frees the middle child, whether it's allowed or just breaks out" {
  set_time_limit(20m)
  tab = drive_to_the_pumps()
  if each(true, false) { tab.click("Let them squabble") } else { wait(21s) }
  expect tab.is_visible("NOT FAIR!") and not tab.is_visible("Drive on")
  wait(4s)
  expect tab.texts(css(".name"))[1] != "Pip, 4" and not tab.is_visible("NOT FAIR!")
}

fn is_counting_down(tab: BrowserTab) -> Bool {
  tab.has_text(css(".roadside"), "they'll squabble in")
}

test "seats stay as the viewer left them after a look back, and the next stop counts down afresh" {
  set_time_limit(20m)
  tab = drive_to_the_pumps()
  tab.set_frame_rate(2)
  tab.drag(css(".sitter.pip"), css(".sitter.nora"))
  if each(true, false) {
    tab.click("The whole day")
  } else {
    tab.type("Scroll through the day", "0")
  }

  wait(1s)
  tab.click("Back to the car")
  wait(1m)
  expect tab.texts(css(".whereabouts")) == ["10:45 am, stopped for petrol"]
  expect tab.texts(css(".sitter strong")) == ["Pip", "Nora", "Theo"] and not is_counting_down(tab)

  // The next leg takes 64 seconds.
  tab.click("Drive on")
  wait(83s)
  expect tab.texts(css(".whereabouts")) == ["12:45 pm, stopped for petrol"]
    and is_counting_down(tab)
  wait(2s)
  expect tab.is_visible("NOT FAIR!")
  wait(4s)
  expect tab.texts(css(".name"))[1] != "Nora, 11" and not tab.is_visible("NOT FAIR!")
}

type TakingHand = drag | point | focus

fn take_hand(tab: BrowserTab, way: TakingHand) {
  match way {
    :drag => tab.drag(css(".sitter.pip"), css(".sitter.nora"))
    :point => tab.hover(css(".roadside h2"))
    :focus => tab.focus("Move Pip")
  }
}

// All that can happen at a stop, short of moving someone or leaving.
type Diversion =
  | whole_day
  | slider
  | wheel
  | arrow_key
  | home_key
  | pause
  | call_out
  | resize
  | lost_gpu

fn divert(tab: BrowserTab, diversion: Diversion) {
  match diversion {
    :whole_day => tab.click("The whole day")
    :slider => tab.type("Scroll through the day", "100")
    :wheel => {
      tab.point_at(css("canvas"), 50.0, 50.0)
      tab.scroll_by(css("canvas"), 0.0, -200.0)
    }
    :arrow_key => tab.press_in("Pause", "left")
    :home_key => tab.press_in("Pause", "home")
    :pause => for _ in 0..2 { tab.click("Pause") }
    :call_out => tab.click("Ferry!")
    :resize => tab.resize(700, 700)
    :lost_gpu => tab.lose_gpu(missing_for: 1s)
  }

  wait(if diversion == :lost_gpu { 5s } else { 1s })
  if not tab.is_disabled("Back to the car") { tab.click("Back to the car") }
}

test "once the viewer has taken a hand, nothing but their say ends a stop" {
  set_time_limit(20m)
  tab = drive_to_the_pumps()
  tab.set_frame_rate(2)
  expect is_counting_down(tab)
  take_hand(tab, each(TakingHand.all))
  order = tab.texts(css(".sitter strong"))
  for diversion in Diversion.all {
    divert(tab, diversion)
    expect tab.is_visible("Drive on") and not is_counting_down(tab)
  }

  wait(25s)
  expect tab.texts(css(".sitter strong")) == order
}

// All that can come between the viewer and a stop's card.
type Absence = other_tab | word_list | glovebox | whole_day | look_back | lost_gpu

fn stay_away(tab: BrowserTab, absence: Absence, time: Duration) {
  match absence {
    :other_tab => tab.hide()
    :word_list => tab.click("More…")
    :glovebox => tab.click("Glovebox")
    :whole_day => tab.click("The whole day")
    :look_back => tab.type("Scroll through the day", "0")
    :lost_gpu => tab.lose_gpu(missing_for: time)
  }

  wait(time)
  match absence {
    :other_tab => tab.show()
    :word_list | :glovebox => tab.press("escape")
    :whole_day | :look_back => tab.click("Back to the car")
    :lost_gpu => _ = becomes_true(5s, () => tab.is_visible("Drive on"))
  }
}

test "a stop waits for a viewer who can't get at its card, and then gives them 20 seconds afresh" {
  set_time_limit(20m)
  tab = open_to_look()
  hurry_to(tab, "10:45 am, stopped")
  tab.set_frame_rate(1)
  tab.click("Pause")
  for absence in Absence.all {
    wait(2s)
    stay_away(tab, absence, 21s)
    expect tab.is_visible("Drag them into order, or they'll squabble in 20 s.")
  }

  wait(21s)
  expect tab.is_visible("NOT FAIR!")
}

test "the hand that was taken at one stop is forgotten after a squabble, and on a new day" {
  set_time_limit(20m)
  tab = drive_to_the_pumps()
  tab.set_frame_rate(2)
  take_hand(tab, :drag)
  tab.click(each("Let them squabble", "Start again on another road"))
  tab.click("Drive faster")
  expect becomes_true(30s, () => tab.is_visible("Drive on"))
  expect tab.is_visible("Drag them into order, or they'll squabble in 20 s.")
}

test "the slider, a drag and the wheel all scroll back to the morning's pictures" {
  set_time_limit(20m)
  tab = drive_to_the_pumps()
  tab.type("Scroll through the day", "0")
  redraw(tab)
  expect not tab.is_visible("Drive on")

  // The canvas is 566 units wide, so the sheet starts 463 left of the roll, and its title
  // takes 200.
  expect hue_near(tab, -467.0, 150.0) == :dark
  expect hue_near(tab, -397.5, 262.0) == :red  // The I in Theo's WINDOW
  expect hue_near(tab, -58.0, 140.0) == :blue  // The crane's wing

  tab.scroll_by(css("canvas"), 0.0, 159.0)
  wait(250ms)
  expect hue_near(tab, -158.0, 140.0) == :blue

  tab.point_at(css("canvas"), 400.0, 200.0)
  tab.pointer_down()
  tab.point_at(css("canvas"), 241.0, 200.0)
  wait(250ms)
  tab.pointer_up()
  expect hue_near(tab, -258.0, 140.0) == :blue

  tab.click("Back to the car")
  expect tab.is_visible("Drive on")
}

test "the keys pause the car, hurry it, and scroll" {
  set_time_limit(20m)
  tab = drive_to_the_crane()
  tab.press("p")
  wait(9s)
  expect tab.texts(css(".whereabouts")) == ["9:15 am, in town"]
  tab.press("p")
  tab.press("f")
  wait(9s)
  expect tab.texts(css(".whereabouts")) == ["10:00 am, in town"]
  tab.press("left")
  wait(500ms)
  expect not tab.is_disabled("Back to the car")
  tab.press("end")
  expect tab.is_disabled("Back to the car")
}

test "the whole day is laid out leg by leg, and a tap goes to that part of it" {
  set_time_limit(20m)
  tab = drive_to_the_pumps()
  tab.click("The whole day")
  redraw(tab)

  // The bird is in the first of six legs, the second is still blank, and the table shows between.
  expect hue_near(tab, -415.0, 76.0) == :blue
  expect hue_near(tab, -100.0, 84.0) == :blank
  expect hue_near(tab, -186.0, 84.0) == :dark

  tab.set_gpu_drawing(false)
  tab.point_at(css("canvas"), 15.0, 140.0)
  tab.pointer_down()
  tab.pointer_up()
  expect tab.value("Scroll through the day") == "0"
  expect tab.attribute("The whole day", "aria-pressed") == "false"
}

fn story_at(tab: BrowserTab, x: F64, y: F64) -> Text {
  (across, down) = looking.pixel_at(tab, x, y)
  tab.point_at(css("canvas"), across, down)
  tab.texts(css(".caption"))[0]
}

test "pointing at a picture tells its story, and blank paper has none" {
  set_time_limit(20m)
  tab = drive_to_the_crane()
  expect story_at(tab, -250.0, 50.0)
    == "9:00 am: Nora had the left window, and saw a clock tower and a cat."
  expect story_at(tab, -100.0, 150.0)
    .starts_with("9:15 am: Pip heard “Crane!” and drew a gigantic bird.")
  expect story_at(tab, -400.0, 50.0).starts_with("Whoever sits in the middle")
  expect story_at(tab, -1.0, 50.0).starts_with("Whoever sits in the middle")
}

test "the keys alone can get at a picture's story" {
  set_time_limit(20m)
  tab = drive_to_the_crane()
  for _ in 0..2 { tab.press("down") }
  expect tab.texts(css(".caption"))[0].starts_with("9:15 am: Pip heard “Crane!”")
  expect tab.is_disabled("Back to the car")
}

test "the keys reach every picture's story in turn, on a phone or a wide screen, in either view" {
  set_time_limit(20m)
  tab = open_to_look()
  hurry_to(tab, "11:15 am")
  tab.resize(each(360, 1400), 600)
  day_so_far = whole_day(1, seating.at_breakfast)
  stories = List.filled_by(30, i => {
    "{day.clock(i / 3)}: {story.tell(day_so_far, i / 3, seating.Seat.all[i % 3])}"
  })

  for _ in 0..2 {
    wait(500ms)
    for told in stories.reversed() + [stories[0]] {
      tab.press("up")
      expect tab.texts(css(".caption")) == [told]
    }

    for told in stories[1..] + [stories[29]] {
      tab.press("down")
      expect tab.texts(css(".caption")) == [told]
    }

    // The pointer takes over from the keys, and leaves nothing behind when it goes.
    tab.hover(css("canvas"))
    tab.click("The whole day")
  }
}

test "words from the front seat end up in the middle band" {
  set_time_limit(20m)
  tab = drive_to_the_crane()
  tab.click("Ferry!")
  expect tab.is_visible("Pip will hear “Ferry!” after this picture.")
  wait(8s)
  expect story_at(tab, -100.0, 150.0).contains("drew a jar of jam and a fairy.")
  tab.click("More…")
  tab.click(css("[role=option]", text: "Ewe!"))
  wait(8s)
  expect story_at(tab, -100.0, 150.0).contains("and a self-portrait.")
}

test "the seed in the address chooses the road" {
  set_time_limit(20m)
  tab = drive_to_the_crane()
  usual = story_at(tab, -250.0, 150.0)
  redraw(tab)
  expect hue_near(tab, -275.0, 150.0) == :purple  // The bat's wing

  tab.set_gpu_drawing(false)
  tab.click("Start again on another road")
  wait(8500ms)
  redraw(tab)
  other = story_at(tab, -250.0, 150.0)
  expect other != usual and hue_near(tab, -275.0, 150.0) != :purple
  address = tab.address()
  tab.close()
  expect story_at(drive_to_the_crane(address, browser: "another"), -250.0, 150.0) == other
}

test "by the end of the road it's dark, and the children sleep over paper that they never filled" {
  set_time_limit(20m)
  tab = drive_to_the_crane()
  tab.set_frame_rate(2)
  tab.click("Drive faster")
  for _ in 0..5 {
    wait(23s)
    tab.click("Drive on")
  }

  wait(23s)
  tab.set_frame_rate(4)
  redraw(tab, frames: 4)
  expect tab.texts(css(".whereabouts")) == ["8:45 pm, at Nan's, and all asleep"]
  expect tab.texts(css(".bubble")) == ["z z z", "z z z", "z z z"]
  unused = [-420.0, -320.0, -220.0, -120.0].flat_map(x => looking.colours_near(tab, x, 150.0))
  expect unused.all(colour => 110 < colour.g < 215) and roughness(tab, -400.0, 115.0) < 3

  // Nora's blue brush has slid off Nan's roof, and across the lamplit paper.
  expect looking.colours_near(tab, -192.0, 65.0).any(colour => colour.r < 160)
  expect looking.colours_near(tab, -192.0, 45.0).all(colour => colour.r > 200)

  tab.set_gpu_drawing(false)
  tab.click("Drive the same road again")
  expect tab.texts(css(".whereabouts")) == ["9:00 am, in town"]
}

fn drive_to(tab: BrowserTab, clock: Str) {
  hurry_to(tab, clock)
  tab.set_frame_rate(4)
  redraw(tab)
}

test "the front seat is hushed once the middle child's next picture is their last" {
  set_time_limit(20m)
  tab = drive_to_the_crane()
  hurry_to(tab, "7:30 pm")
  expect tab.is_visible("More…") and not tab.is_visible("Hush. Let them sleep.")
  hurry_to(tab, "7:45 pm")
  expect tab.is_visible("Hush. Let them sleep.") and not tab.is_visible("More…")
}

test "driving the same road again keeps the seed" {
  set_time_limit(20m)
  tab = drive_to_the_crane("/?seed=7")
  first = story_at(tab, -250.0, 50.0)
  expect first != "9:00 am: Nora had the left window, and saw a clock tower and a cat."  // Seed 1's
  hurry_to(tab, "8:45 pm, at Nan's")
  tab.click("Drive the same road again")
  wait(500ms)
  expect first.starts_with("9:00 am") and story_at(tab, -100.0, 50.0) == first
}

// A row of pixels along the top of a window, where no child's head is in the way.
fn window_sky(tab: BrowserTab, band_top: F64) -> List<TestColor> {
  (across, down) = looking.pixel_at(tab, 24.0, band_top + 8.5)
  List.filled_by(48, i => tab.color_at(css("canvas"), across + F64(i * 2), down))
}

fn is_grey(colour: TestColor) -> Bool {
  (colour.r - colour.b).abs() < 25 and (colour.r - colour.g).abs() < 25 and colour.g < 200
}

// While the car is paused, only rain moves.
fn has_falling_drops(tab: BrowserTab) -> List<Bool> {
  before = band_tops.map(top => window_sky(tab, top))
  wait(250ms)
  List.filled_by(2, i => window_sky(tab, band_tops[i]) != before[i])
}

const band_tops: List<F64> = [0.0, 210.0]

test "on seed 7, both windows show mountains in grey rain at 12:15" {
  set_time_limit(20m)
  tab = drive_to_the_crane("/?seed=7")
  drive_to(tab, "12:15 pm")
  for top in band_tops {
    expect window_sky(tab, top).count(is_grey) > 32
    expect hue_near(tab, 89.0, top + 47.0) == :purple
  }

  expect has_falling_drops(tab) == [true, true]
}

test "on seed 7, both windows show the sea and no rain at 2:15, and are dark at 8:30" {
  set_time_limit(20m)
  tab = drive_to_the_crane("/?seed=7")
  drive_to(tab, "2:15 pm")
  for top in band_tops {
    expect window_sky(tab, top).count(is_grey) == 0
    expect [34.0, 47.0, 61.0].map(y => hue_near(tab, 89.0, top + y)) == [:blue, :blue, :yellow]
  }

  expect has_falling_drops(tab) == [false, false]
  drive_to(tab, "8:30 pm")
  for top in band_tops {
    expect [12.0, 47.0].map(y => hue_near(tab, 89.0, top + y)) == [:dark, :dark]
  }
}

test "the controls and a petrol stop fit on a phone" {
  set_time_limit(20m)
  tab = drive_to_the_pumps()
  tab.resize(360, 700)
  for target in [
    "The whole day",
    "More…",
    "Start again on another road",
    "Move Pip",
    "Drive on",
    "Glovebox",
    "Copy a link",
    "Save as a picture",
  ] {
    box = tab.bounding_box(target)
    expect 0.0 <= box.x and box.x + box.width <= 360.0 and box.y + box.height <= 700.0
  }
}

test "the painting comes back after the GPU is lost" {
  set_time_limit(20m)
  tab = first_two_panels()
  tab.lose_gpu(missing_for: 1s)
  wait(2750ms)
  expect hue_near(tab, -260.0, 14.0) == :red
}

test "a browser with no GPU is told so" {
  expect open_tab("/").is_visible("This page needs a browser that has WebGPU.")
}
