test "the panel that's being painted is wholly in view, on a phone or a wide screen" {
  aspect = F32(each(0.45, 1.0, 2.4))
  framing = Framing.in_car(aspect, unrolled(F32(each(5.0, 5.99))))
  run = framing.runs[0]
  for corner in rect(751, 1, 148, 313).corners() {
    expect Rect { low: Vec2.zero(), high: framing.size }.has(corner + run.offset)
    expect framing.on_sheet(corner + run.offset) is some(found) and (found - corner).length() < 0.01
    expect framing.on_screen(corner) == corner + run.offset
  }
}

test "wherever the keys send the paper, their picture is in view" {
  aspect = F32(each(0.3, 0.45, 1.0, 2.4, 6.0))
  for number in 0..48 {
    for edge in [unrolled(F32(number)), unrolled(F32(number + 1))] {
      framing = Framing.in_car(aspect, max(edge, min(first_edge(aspect), unrolled(48))))
      expect framing.on_screen(vec2(F32(number * 150 + 1), 1)) is some(at) and at.x > 0
    }
  }
}

test "there's no paper under the children" {
  framing = Framing.in_car(2, 900)
  expect framing.on_sheet(framing.size * vec2(0.95, 0.5)) is none
}

test "the whole day fits on any screen, and no leg hides another" {
  framing = Framing.whole_day(F32(each(0.45, 1.0, 1.3, 2.4)))
  expect framing.runs.sum(run => run.part.size().x) == 7200
  for run in framing.runs {
    for corner in run.part.grown(-1).corners() {
      expect Rect { low: Vec2.zero(), high: framing.size }.has(corner + run.offset)
      expect framing.on_sheet(corner + run.offset) is some(found)
        and (found - corner).length() < 0.01
    }
  }
}
