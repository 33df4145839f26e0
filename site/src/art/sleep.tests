import ./stroke

// A hundred level lines, one after another, as a child would make them at this drowsiness.
fn lines(child: Child, drowsiness: Int) -> List<Stroke> {
  var strokes = List.filled_by(100, i => Stroke {
    medium: tool_of(child).0,
    points: [vec2(20, F32(i) * 0.8), vec2(60, F32(i) * 0.8)],
  })

  stroke.schedule(edit strokes, 0, 1)
  tire(edit strokes, child, drowsiness)
  strokes
}

// How far the first thirty lines are from level.
fn wander(strokes: [Stroke]) -> F32 {
  strokes[..30].sum(line => (line.points[1].y - line.points[0].y).abs())
}

test "the sleepier a child is, the fainter and less steady their lines, and the fewer get made" {
  child = each(Child.all)
  expect wander(lines(child, 0)) == 0 and lines(child, 0).size == 100
  for drowsiness in 1..=drowsy_stretches {
    (before, now) = (lines(child, drowsiness - 1), lines(child, drowsiness))
    expect now[0].pressure < before[0].pressure and wander(now) > wander(before)
    expect if drowsiness < 3 { now.size == 100 } else { now.size < before.size }
  }
}
