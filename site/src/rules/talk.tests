import ./seating { at_breakfast }
import ./words { Livery }

fn said_at(seed: u32, seating: Seating, number: StretchNumber, prompt: Word? = none) -> List<Text> {
  calls(route.stretch_at(seed, number), seating, number, :late, prompt)
    .map(call => call.phrase.text())
}

test "someone shouts about the crane, whoever has the windows" (seed: u32, seating: Seating) {
  expect said_at(seed, seating, 1) == ["Crane!"]
  expect said_at(seed, seating, 1, prompt: :sea_lion) == ["Crane!", "Sea lion!"]
}

test "each change of land or weather is remarked on" (seed: u32, seating: Seating) {
  for number in 1..48 {
    (before, now) = (route.stretch_at(seed, number - 1), route.stretch_at(seed, number))
    said = said_at(seed, seating, number)
    expect before.land == now.land or said.has(now.land.remark)
    expect before.sky == now.sky or said.has(now.sky.remark)
  }
}

test "a child always notices something that they care about" (
  seed: u32,
  child: Child,
  number: StretchNumber,
) {
  outside = route.stretch_at(seed, number).left
  noticed = [first_noticed(child, outside), also_noticed(child, outside, number)]
  expect noticed.count(sight => sight.word.meant.kind == child.interest) == 1
}

expect Phrase.sight(Sight { word: :bus, livery: :red }).text() == "Red bus!"

test "no two things that can be said read alike" {
  var phrases = Land.all.map(land => Phrase.land(land)) + Sky.all.map(sky => Phrase.sky(sky))
  for word in Word.all {
    phrases.push(:sight(Sight { word }))
    for livery in Livery.all { phrases.push(:sight(Sight { word, livery })) }
  }

  expect Set.of(phrases.map(phrase => phrase.text())).size == phrases.size
}
