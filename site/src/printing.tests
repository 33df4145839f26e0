// The page's tests of the saved picture. Places are worked out from its measurements, written here.
import test_tabs { BrowserTab, TestColor, becomes_true, open_tab, wait }
import ./helpers/days { evening, our_day }
import ./helpers/looking { Hue, hue_of }
import ./helpers/png { Png }
import ./helpers/tabs { open_page, stories }
import ./rules/seating { Seating }

with test_tabs

const title_height = 252
const row_height = 852
const bare_paper = TestColor { r: 0xfd, g: 0xf9, b: 0xef }

fn saved_picture(tab: BrowserTab, seed: u32 = 7) -> Png {
  tab.set_frame_rate(1)
  tab.set_gpu_drawing(true)
  tab.click("Save as a picture")
  expect becomes_true(5s, () => not tab.downloads().is_empty())
  tab.set_gpu_drawing(false)
  files = tab.downloads()
  expect files.size == 1 and files[0].name == "my-turn-by-the-window-road-{seed}.png"
  Png(files[0].body)
}

// The pixels of a box in one row. It's given in the paper's units, from that leg's corner.
fn box(picture: Png, row: Int, x: Int, y: Int, width: Int, height: Int) -> List<TestColor> {
  (left, top) = (60 + x * 12 / 5, title_height + row * row_height + 60 + y * 12 / 5)
  across = width * 12 / 5
  List.filled_by(
    across * (height * 12 / 5),
    i => picture.colour_at(left + i % across, top + i / across),
  )
}

fn percent(pixels: [TestColor], hue: Hue) -> Int {
  pixels.count(colour => hue_of(colour) == hue) * 100 / pixels.size
}

// Which of a row's eight stretches have something in this strip of them.
fn marked(picture: Png, row: Int, y: Int, height: Int) -> List<Bool> {
  List.filled_by(
    8,
    i => box(picture, row, i * 150 + 10, y, 130, height).any(colour => colour.g < 170),
  )
}

test "a phone that's paused a second into 11:45 saves two rows, with Nora's picture whole" {
  set_time_limit(20m)
  tab = open_page(kept: [our_day(11)])
  tab.resize(360, 700)
  wait(500ms)
  tab.click("Pause")
  before = tab.screen()
  picture = saved_picture(tab)
  expect picture.width == 3000 and picture.height == title_height + 2 * row_height
  expect percent(box(picture, 0, 700, -95, 200, 36), :red) >= 1  // Theo's line of the title

  // Each band has its pictures, and their captions.
  for y in [10, 95, 115, 200, 220, 305] {
    expect marked(picture, 0, y, if y % 105 == 10 { 70 } else { 8 }) == List.filled(8, true)
    expect marked(picture, 1, y, if y % 105 == 10 { 70 } else { 8 })
      == List.filled_by(8, i => i < 4)
  }

  for row in 0..2 {
    expect [0, 300, 600, 900].all(
      x => box(picture, row, x, -20, 70, 13).any(colour => colour.g < 110)
    )
  }

  expect percent(box(picture, 1, 535, 155, 50, 30), :purple) > 50  // The parcel
  expect percent(box(picture, 1, 465, 150, 20, 25), :red) > 30     // The fairy's pink dress
  expect box(picture, 1, 610, 0, 590, 315).all(colour => colour == bare_paper)
  wait(9s)
  expect tab.screen().starts_with(before) and tab.attribute("Pause", "aria-pressed") == "true"
}

test "a finished day has six rows, trails off, and has no evening on its paper" {
  set_time_limit(20m)
  tab = open_page(kept: [our_day(48)])
  tab.resize(360, 300)
  picture = saved_picture(tab)
  expect picture.width == 3000 and picture.height == title_height + 6 * row_height

  // Pip drops off at 8:00 and Theo at 8:45, and Nora's blue brush slides across her last picture.
  expect marked(picture, 5, 10, 70) == List.filled_by(8, i => i < 5)
  expect marked(picture, 5, 220, 70) == List.filled(8, true)
  expect percent(box(picture, 5, 1060, 175, 45, 25), :blue) >= 3
  expect box(picture, 5, 1065, 0, 135, 100).all(colour => colour == bare_paper)
  expect box(picture, 0, 0, 316, 150, 10).all(colour => colour == bare_paper)
}

test "on the last road of all, the sixth row ends with Theo's house above Nora's goat" {
  set_time_limit(20m)
  seating = Seating { left: :theo, middle: :nora, right: :pip }
  tab = open_page(kept: [evening(4_294_967_295, seating, 48)])
  expect stories(tab)[47 * 3]
    == "8:45 pm: Theo had the left window, and saw Nan's house and a tugboat."
  tab.resize(360, 300)
  picture = saved_picture(tab, seed: 4_294_967_295)
  expect percent(box(picture, 5, 1075, 36, 40, 12), :red) > 60  // The roof
  expect percent(box(picture, 5, 1104, 152, 11, 7), :yellow) > 60  // The patch on the goat's back
  expect box(picture, 5, 1131, 114, 14, 12).any(colour => colour.g < 140)  // Its horn
  expect box(picture, 5, 1050, 215, 150, 100).all(colour => colour == bare_paper)
}

test "a browser with no GPU doesn't offer a picture" {
  expect open_tab("/").is_disabled("Save as a picture")
}
