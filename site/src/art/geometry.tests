test "hatching leaves out the gap between two legs" {
  arch = [
    vec2(0, 0), vec2(9, 0), vec2(9, 8), vec2(6, 8), vec2(6, 4), vec2(3, 4), vec2(3, 8), vec2(0, 8),
  ]
  expect hatching(arch, 0, 4) == [
    Span { from: vec2(0, 2), to: vec2(9, 2) },
    Span { from: vec2(0, 6), to: vec2(3, 6) },
    Span { from: vec2(6, 6), to: vec2(9, 6) },
  ]
}

test "a tube tapers, and its ends bulge outward" {
  bounds = Rect.around(tube([vec2(0, 0), vec2(10, 0)], 4, 2))
  expect bounds.size().y == 4 and bounds.low.x < -1.5 and 10.5 < bounds.high.x < 11
}

test "a curve passes through its points" {
  path = [vec2(0, 0), vec2(10, 20), vec2(30, 5)]
  expect path.all(point => smoothed(path).has(point))
}

expect length(closed(rect(1, 1, 4, 3).corners())) == 14
expect point_along([vec2(0, 0), vec2(2, 0), vec2(2, 6)], 0.625) == vec2(2, 3)
expect subdivided([vec2(0, 0), vec2(8, 0)], 5) == [vec2(0, 0), vec2(4, 0), vec2(8, 0)]
expect rect(0, 0, 4, 2).share_in(rect(2, 1, 9, 9)) == 0.25
expect rect(0, 0, 4, 2).share_in(rect(5, 3, 9, 9)) == 0
