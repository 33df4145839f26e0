fn whole_day(seed: u32) -> List<Stretch> {
  List.filled_by(stretch_count, number => stretch_at(seed, number))
}

fn landmark_of(stretch: Stretch) -> Word? {
  (stretch.left.landmark else try stretch.right.landmark).word
}

test "a day starts in town, visits every land and ends at night at Nan's" (seed: u32) {
  stretches = whole_day(seed)
  expect stretches[0].land == :town
  expect Set.of(stretches.map(stretch => stretch.land)).size == 6
  expect stretches[47].sky == :night
  expect landmark_of(stretches[47]) == :nanny
}

test "each stretch has a landmark at one window, and only petrol stations come twice" (seed: u32) {
  var passed = Set<Word>()
  for number, stretch in whole_day(seed) {
    windows = [stretch.left, stretch.right].count(side => side.landmark is not none)
    expect windows == (if number == 47 { 2 } else { 1 })
    word = landmark_of(stretch) else panic("there's no landmark")
    expect (word.meant == :petrol_station) == [7, 15, 23, 31, 39].has(number)
    expect word.meant == :petrol_station or not passed.has(word)
    passed.add(word)
  }
}

test "every window has something for each child" (seed: u32, number: StretchNumber) {
  stretch = stretch_at(seed, number)
  for side in [stretch.left, stretch.right] {
    expect side.building.word.meant.kind == :building
    expect side.machine.word.meant.kind == :machine
    expect side.animal.word.meant.kind == :animal
  }
}

expect whole_day(1) != whole_day(2)

test "some buildings have been painted, but no church or windmill" {
  painted =
    whole_day(1).map(stretch => stretch.left.building).filter(sight => sight.livery is not none)
  expect not painted.is_empty()
  expect painted.all(sight => sight.word is :house | :shop | :hut | :barn)
}
