test "a squabble can end in any of the four seatings that free the middle child" {
  var endings = Set<List<Child>>()
  for wins_left in [true, false] {
    for shoves in [true, false] {
      endings.add(at_breakfast.after_squabble(wins_left, shoves).order())
    }
  }

  expect endings.size == 4
}

test "a seating survives being written as a list" (seating: Seating) {
  expect Seating.from_order(seating.order()) == seating
}

expect Seating.from_order([:pip, :nora, :pip]) is none
expect Seating.from_order([:pip, :nora]) is none
