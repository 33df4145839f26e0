// Pip makes every animal enormous.
import shading { Vec2 }
import ../helpers/art { covers, scenery_of, study }
import ../helpers/days { nora_in_the_middle, whole_day }
import ../rules/children { Child }
import ../rules/picture { Picture, Source, Subject }
import ../rules/seating { Seating, at_breakfast }
import ../rules/things { Thing }
import ../rules/words { Land, Sky }
import ./colours { Colour }
import ./figure { Figure }
import ./geometry { Rect }
import ./layout { arrange }
import ./painting
import ./sketchbook

// Her cows have always been this tall.
const band: F32 = 84

fn picture_by(child: Child, seed: u32, seating: Seating, number: Int) -> Picture {
  whole_day(seed, seating).picture(number, seating.seat_of(child)) else panic("asleep too soon")
}

fn longer_side(figure: Figure) -> F32 { max(figure.bounds().size().x, figure.bounds().size().y) }

fn scattered(picture: Picture, wanted: [Thing]) -> List<F32> {
  scenery_of(picture).filter(item => wanted.has(item.thing)).map(item => longer_side(item.figure))
}

fn height_of(picture: Picture, thing: Thing) -> F32 {
  placed = arrange(picture).first_where(placed => placed.subject.thing == thing)
  (placed else panic("there's no {thing.name}")).figure.bounds().size().y
}

test "on seed 1, it rains enormous cats or dogs beside the elephant or the pumpkin" {
  (first, second) = (picture_by(:pip, 1, at_breakfast, 6), picture_by(:pip, 1, at_breakfast, 7))
  pets = scattered(first, [:cat, :dog]) + scattered(second, [:cat, :dog])
  expect height_of(second, :pumpkin) > 70
  expect not pets.is_empty()
  expect pets.all(size => size >= height_of(first, :flying_elephant) * 2 / 3)
}

test "on seed 1, the mackerel sky has an enormous mackerel, and no small one" {
  fish = [2, 3, 4, 5].flat_map(at => scattered(picture_by(:pip, 1, at_breakfast, at), [:fish]))
  expect not fish.is_empty() and fish.all(size => size >= band * 2 / 3)
}

test "on seed 7, an enormous sheep stands by the crane" {
  sheep = scattered(picture_by(:pip, 7, at_breakfast, 1), [:sheep])
  expect not sheep.is_empty() and sheep.all(size => size >= band * 2 / 3)
}

test "on seed 7, Pip sees enormous rooks from her window, and no small ones" {
  rooks = [18, 19, 20, 21].flat_map(at => scattered(picture_by(:pip, 7, nora_in_the_middle, at), [
    :rooks,
  ]))
  expect not rooks.is_empty() and rooks.all(size => size >= band * 2 / 3)
}

test "on seed 7, Nora's cats and dogs stay small" {
  pets = scattered(picture_by(:nora, 7, nora_in_the_middle, 12), [:cat, :dog])
  expect pets.map(size => size.to_fixed(1)) == ["18.0", "19.7", "23.2"]
}

test "on seed 4, Pip's mussels are as tall as the dog beside them" {
  picture = picture_by(:pip, 4, nora_in_the_middle, 12)
  expect height_of(picture, :mussels) > band - 1 and height_of(picture, :dog) > band - 1
}

// These figures are of several creatures, or of one and something else. The colours pick them out.
table creature_colours(thing: Thing) -> List<Colour> {
  :rooks                          => [:black]
  :mussels                        => [:navy, :purple]
  :shoal                          => [:orange, :pink, :teal]
  :fishing_king or :fish_in_jelly => [:orange]
  :horsebox                       => [:brown]
  else                            => []
}

fn has_creatures(thing: Thing) -> Bool {
  thing.kind == :animal or not creature_colours(thing).is_empty()
}

// The bounds of each creature in a figure. Parts of one colour that touch are one creature.
fn creatures_in(thing: Thing, figure: Figure) -> List<Rect> {
  if creature_colours(thing).is_empty() { return [figure.bounds()] }
  creature_colours(thing).flat_map(colour => {
    var found = List<Rect>()
    for part in figure.parts.filter(part => part.colour == colour) {
      bounds = Rect.around(part.points)
      var joined = bounds
      for other in found.filter(other => other.overlaps(bounds)) { joined = joined.union(other) }
      found.retain(other => not other.overlaps(bounds))
      found.push(joined)
    }

    found
  })
}

fn is_enormous(thing: Thing, figure: Figure) -> Bool {
  sizes = creatures_in(thing, figure).map(bounds => max(bounds.size().x, bounds.size().y))
  not sizes.is_empty() and sizes.all(size => size >= band * 2 / 3)
}

fn small_creatures(picture: Picture) -> List<Thing> {
  subjects = arrange(picture).filter(placed => {
    placed.figure.bounds().size().y < band - 1
      or not is_enormous(placed.subject.thing, placed.figure)
  })

  scenery = scenery_of(picture).filter(item => not is_enormous(item.thing, item.figure))
  (subjects.map(placed => placed.subject.thing) + scenery.map(item => item.thing)).filter(
    has_creatures
  )
}

fn by_pip(
  things: [Thing],
  sky: Sky?,
  number: Int,
  is_at_window: Bool = false,
  land: Land = :town,
) -> Picture {
  source: Source = if is_at_window { :window(0) } else { :hearsay }
  subjects = things.map(thing => Subject { thing })
  study(:pip, subjects, number: number, source: source, land: land, sky: sky)
}

test "no figure has a creature in it that these tests don't know of" {
  other_faces: List<Thing> = [
    :saucer, :children, :crying_pillow, :fairy, :boy, :strongman, :hairdo, :robot, :self_portrait,
    :jack_in_the_box, :tooth,
  ]

  for thing in Thing.all.filter(thing => not has_creatures(thing)) {
    has_eyes = sketchbook.figure_of(thing, :pip).parts.any(part => part.role == :eye)
    expect has_eyes == other_faces.has(thing)
  }
}

test "every creature that's a subject of Pip's is enormous, alone or beside the widest things" {
  set_time_limit(2m)
  (sky, is_at_window) = each((Sky.rain, false), (Sky.rainbow, true))
  for thing in Thing.all.filter(has_creatures) {
    for things in [[thing][..], [thing, :adder][..], [:narrowboat, thing][..]] {
      expect small_creatures(by_pip(things, sky, 0, is_at_window)) == []
    }
  }
}

test "every creature in Pip's scenery is enormous, in any seat, land and weather" (
  first: Thing,
  second: Thing?,
) {
  set_time_limit(2m)
  things: List<Thing> = if second is some(other) { [first, other] } else { [first] }
  for number, sky in Sky.all {
    for is_at_window in [false, true] {
      land = Land.all[(number + Int(first)) % Land.all.size]
      expect small_creatures(by_pip(things, sky, number, is_at_window, land)) == []
    }
  }
}

// Three quarters of the figure is on the panel, and clear of the others.
fn stands_out(figure: Figure, others: [Figure]) -> Bool {
  bounds = figure.bounds()
  grid = List.filled_by(256, i => bounds.at((F32(i % 16) + 0.5) / 16, (F32(i / 16) + 0.5) / 16))
  body = grid.filter(point => covers(figure, point))
  body.count(point => is_clear(point, others)) * 4 >= body.size * 3
}

fn can_be_named(figure: Figure, in_front: [Figure]) -> Bool {
  eyes = figure.parts.filter(part => part.role == :eye).map(part => Rect.around(part.points))
  stands_out(figure, in_front) and eyes.all(eye => is_clear(eye.centre(), in_front))
}

fn is_clear(point: Vec2, others: [Figure]) -> Bool {
  geometry.rect(0, 0, 150, 92).has(point) and not others.any(other => covers(other, point))
}

table animals_of(sky: Sky) -> List<Thing> {
  :woolly   => [:sheep]
  :mackerel => [:fish]
  :rain     => [:cat, :dog]
  :dusk     => [:duck]
  else      => []
}

fn shows_joke(picture: Picture, sky: Sky) -> Bool {
  (scenery, subjects) = (scenery_of(picture), arrange(picture).map(placed => placed.figure))
  for i, item in scenery {
    in_front = scenery[i + 1..].map(later => later.figure) + subjects
    if animals_of(sky).has(item.thing) and can_be_named(item.figure, in_front) { return true }
  }

  false
}

test "every spell that Pip spends in the middle has its joke" (seed: u32, is_nora_on_left: Bool) {
  set_time_limit(2m)
  seating = if is_nora_on_left {
    at_breakfast
  } else {
    Seating { left: :theo, middle: :pip, right: :nora }
  }

  trip = whole_day(seed, seating)
  var untold = Set<Int>(), spell = 0
  for number, entry in trip.log {
    sky = entry.stretch.sky
    if number == 0 or trip.log[number - 1].stretch.sky != sky {
      spell = number
      if not animals_of(sky).is_empty() { untold.add(spell) }
    }

    if untold.has(spell) and shows_joke(trip.picture(number, :middle) else continue, sky) {
      _ = untold.swap_remove(spell)
    }
  }

  expect untold.size == 0
}

fn keeps_subjects_plain(picture: Picture) -> Bool {
  animals = scenery_of(picture).filter(item => has_creatures(item.thing)).map(item => item.figure)
  arrange(picture).all(placed => stands_out(placed.figure, animals))
}

// Every spell has a picture with one subject, so this covers all seeds.
test "any lone subject leaves room for the joke, and the joke doesn't muddle it" {
  set_time_limit(2m)
  sky = each(Sky.woolly, :mackerel, :rain, :dusk)
  for i, thing in Thing.all {
    picture = by_pip([thing], sky, i % 8, land: Land.all[i % Land.all.size])
    expect shows_joke(picture, sky) and keeps_subjects_plain(picture)
    expect longer_side(arrange(picture)[0].figure) > 75
  }
}

test "no animal in the sky muddles a subject, in any seat" (seed: u32, seating: Seating) {
  set_time_limit(2m)
  trip = whole_day(seed, seating)
  for number, entry in trip.log {
    expect keeps_subjects_plain(trip.picture(number, entry.seating.seat_of(:pip)) else continue)
  }
}

test "a small subject isn't lost against an animal in the sky" {
  expect keeps_subjects_plain(by_pip([:pear, :flower], :dusk, 41))
  expect keeps_subjects_plain(by_pip([:flower, :truck], :rain, 0))
}

test "the animals in the sky are behind the subjects" {
  picture = picture_by(:pip, 1, at_breakfast, 7)
  strokes = painting.strokes_of(picture)
  cat = strokes.find_last_where(
    mark => mark.points.any(point => point.x > 110 and 30 < point.y < 50)
  )
  pumpkin = strokes.find_where(mark => mark.turn < 3)
  expect (cat else panic("no cat")) < (pumpkin else panic("no pumpkin"))
}
