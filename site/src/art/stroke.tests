import shading { vec2 }

test "strokes are made one at a time and in turn, and a reserve is there from the start" {
  points: List<Vec2> = [vec2(0, 0), vec2(9, 0)]
  var strokes: List<Stroke> = [
    Stroke { medium: :felt, points, turn: 2 },
    Stroke { medium: :reserve, points, turn: 3 },
    Stroke { medium: :felt, points, turn: 1 },
  ]

  schedule(edit strokes, 0.5, 1)
  expect strokes.map(stroke => (stroke.start, stroke.end)) == [(0.75, 1), (0, 0), (0.5, 0.75)]
}
