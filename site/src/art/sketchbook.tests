test "every thing has a figure that's neither a sliver nor a speck" {
  for thing in Thing.all {
    size = figure_of(thing, :nora).bounds().size()
    expect 20 < size.x < 140 and 20 < size.y < 140
  }
}

test "no two things share a figure, so a misunderstanding never looks like what was meant" {
  painter = each(Child.all)
  drawn = Thing.all.map(thing => figure_of(thing, painter))
  expect Thing.all.filter(thing => drawn.count(other => other == drawn[Int(thing)]) > 1) == []
}

test "every child can pull every face" (child: Child, mood: Mood) {
  expect (portrait(child, mood) == portrait(child, :content)) == (mood == :content)
}

expect figure_of(:self_portrait, :pip) != figure_of(:self_portrait, :theo)
