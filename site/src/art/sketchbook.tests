test "every thing has a figure that's neither a sliver nor a speck" {
  for thing in Thing.all {
    size = figure_of(thing, :nora).bounds().size()
    expect 20 < size.x < 140 and 20 < size.y < 140
  }
}

test "every child can pull every face" (child: Child, mood: Mood) {
  expect (portrait(child, mood) == portrait(child, :content)) == (mood == :content)
}

expect figure_of(:self_portrait, :pip) != figure_of(:self_portrait, :theo)
