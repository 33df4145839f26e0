fn heard(child: Child, word: Word) -> List<Thing> {
  said = [Call { speaker: :front_seat, phrase: :sight(Sight { word }) }]
  from_hearsay(child, 5, 0, said, said).subjects.map(subject => subject.thing)
}

test "a crane is a bird to whoever is in the middle" (child: Child) {
  expect heard(child, :crane) == [:crane_bird]
}

test "a child hears what they want to hear" {
  expect heard(:theo, :tractor) == [:saucer]
  expect heard(:pip, :tractor) == [:dinosaur]
}

test "each word is drawn once, in its own colour, even if two sound alike" {
  sights = [Sight { word: :truck, livery: :red }, Sight { word: :ferry }, Sight { word: :viaduct }]
  said = sights.map(sight => Call { speaker: :child(:nora), phrase: :sight(sight) })
  expect from_hearsay(:pip, 5, 0, said, said).subjects == [
    Subject { thing: :duck, livery: :red, caption: :truck },
    Subject { thing: :fairy, caption: :ferry },
    Subject { thing: :duck, caption: :viaduct },
  ]
}

test "silence leaves the middle of the paper blank" {
  picture = from_hearsay(:pip, 5, 0, [], [])
  expect picture.subjects.is_empty() and picture.land is none and picture.sky is none
}

test "the middle child goes by the latest word on the weather" {
  said = [Sky.rain, :rainbow].map(sky => Call { speaker: :child(:nora), phrase: :sky(sky) })
  expect from_hearsay(:pip, 5, 0, [], said).sky == :rainbow
}

test "at the same window, each child paints their own kind of thing first" {
  stretch = route.stretch_at(1, 2)
  outside = View { ..stretch.left, landmark: none }
  kinds = Child.all.map(child => from_window(child, 2, 0, stretch, outside).subjects[0].thing.kind)
  expect kinds == [:building, :machine, :animal]
}
