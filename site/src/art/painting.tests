import ../helpers/art { covers, marks_of, scenery_of, study }
import ../helpers/days { whole_day }
import ../rules/children { Bedtime }
import ../rules/journey { Journey, stretch_ms }
import ../rules/picture { Subject, from_hearsay }
import ../rules/route { Sight }
import ../rules/seating { Seat, Seating, at_breakfast }
import ../rules/story
import ../rules/talk { Call }
import ../rules/things { Thing }
import ../rules/words { Livery, Word }
import ./figure { Figure }
import ./hand { Stage }
import ./stroke { Medium }

table media_of(child: Child) -> List<Medium> {
  :nora => [:wash, :glaze, :brush, :pencil]
  :theo => [:felt]
  :pip  => [:wax]
}

test "each child keeps to their own materials in every seat, all day" {
  set_time_limit(2m)
  order = each([Child.nora, :theo, :pip], [Child.theo, :pip, :nora], [Child.pip, :nora, :theo])
  trip = whole_day(3, Seating.from_order(order) else panic("someone has two seats"))
  for number, entry in trip.log {
    for seat in Seat.all {
      picture = trip.picture(number, seat) else continue
      (strokes, media) = (strokes_of(picture), media_of(entry.seating.child_in(seat)))
      expect strokes.size > 30
      expect strokes.all(mark => mark.medium == :reserve or media.has(mark.medium))
      expect strokes.all(
        mark => mark.points.size >= 2 and mark.points.all(point => point.is_finite())
      )
    }
  }
}

test "a child's last picture is unfinished, and ends in a faint line that slides down the paper" {
  child = each(Child.all)
  seat = at_breakfast.seat_of(child)
  picture = whole_day(1, at_breakfast).picture(child.last_stretch(:late), seat)
    else panic("asleep too soon")
  (sleepy, fresh) =
    (strokes_of(picture), strokes_of(Picture { ..picture, number: 3, drowsiness: 0 }))
  expect sleepy.size < fresh.size * 3 / 4
  last = sleep.last_made(sleepy)
  expect last.pressure * (1 - last.fade) < 0.5
  expect last.points[last.points.size - 1].y > paper.picture_bottom
}

test "the scenery that's listed is the scenery that's drawn" {
  picture = whole_day(1, at_breakfast).picture(7, each(Seat.all)) else panic("asleep too soon")
  points = strokes_of(picture).flat_map(mark => mark.points)
  expect not scenery_of(picture).is_empty()
  for item in scenery_of(picture) {
    for corner in item.figure.parts.map(part => part.points[0]) {
      expect points.any(point => (point - corner).length() < 4)
    }
  }
}

// Every part has a stroke nearby, even if that only keeps the paper white. Pip's hand strays by a
// twentieth of the figure's size each way.
fn is_traced(picture: Picture, rank: Int) -> Bool {
  placed = layout.arrange(picture)[rank]
  drawn = strokes_of(picture).filter(mark => mark.turn / 3 == rank).flat_map(mark => mark.points)
  reach = placed.frame.size().length() / 10
  placed.figure.parts.all(part => drawn.any(point => (point - part.points[0]).length() < reach))
}

test "every thing gets drawn where it was placed, by any child, first or second" {
  set_time_limit(2m)
  (painter, rank) = (each(Child.all), each(0, 1))
  for thing in Thing.all {
    var subjects: List<Subject> = [Subject { thing: :hat }]
    subjects.insert(rank, Subject { thing })
    picture = study(painter, subjects)
    expect is_traced(picture, rank) and not marks_of(picture, rank).is_empty()
  }
}

test "a bus comes out in the colour that it was seen or said to be" {
  (painter, livery) = (each(Child.all), each(Livery.all))
  colour = Colour.from_name(livery.name) else panic("there's no such colour")
  marks = marks_of(study(painter, [Subject { thing: :bus, livery }]), 0)
  colouring = marks.first_where(mark => mark.turn == Int(Stage.colouring)) else panic("it's blank")
  expect [colour.paint, colour.pen, colour.crayon].has(colouring.colour)
}

test "a subject's word is written under it, and a subject with none has a clear margin" {
  (painter, rank) = (each(Child.all), each(0, 1))
  var picture = study(painter, [Subject { thing: :hat }, Subject { thing: :hat }])
  picture.subjects[rank].caption = :hut
  is_written = [0, 1].map(at => {
    marks_of(picture, at).any(mark => mark.points.all(point => point.y > paper.picture_bottom))
  })

  expect is_written == [rank == 0, rank == 1]
}

test "until their last picture, a child gets to the second word however long the first takes" {
  set_time_limit(2m)
  (painter, bedtime) = (each(Child.all), each(Bedtime.all))
  for word in Word.all {
    said =
      [word, :car].map(one => Call { speaker: :front_seat, phrase: :sight(Sight { word: one }) })
    heard = from_hearsay(painter, painter.last_stretch(bedtime) - 1, 4, said, said)
    expect not marks_of(Picture { ..heard, land: :town, sky: :dusk }, 1).is_empty()
  }
}

test "every word that the front seat gets in is painted, up to the last of the evening" (
  seed: u32,
  seating: Seating,
  word: Word,
) {
  set_time_limit(2m)
  var trip = Journey(seed), painted = 0
  for number in 1..48 {
    trip.call_out(word)
    trip.drive(stretch_ms)
    trip.change_seats(seating)
    trip.leave_pumps()
    if number < 41 or not trip.log[number].calls.any(call => call.speaker == :front_seat) {
      continue
    }

    picture = trip.picture(number, :middle) else panic("the word fell on sleeping ears")
    rank =
      picture.subjects.find_last_where(subject => subject.caption == word) else panic("unheard")
    expect not marks_of(picture, rank).is_empty()
    painted += 1
  }

  expect painted == seating.middle.last_stretch(:late) - 41
}

test "the story of Pip's last picture doesn't speak of scenery that she never got to" {
  trip = whole_day(1, at_breakfast)
  picture = trip.picture(44, :middle) else panic("asleep too soon")
  expect strokes_of(picture).all(mark => mark.turn / 3 < picture.subjects.size)
  expect not story.tell(trip, 44, :middle).contains("The rest came of")
}

test "an evening's stories say no more and no less than got painted" (seed: u32, seating: Seating) {
  set_time_limit(2m)
  trip = whole_day(seed, seating)
  for number in 41..48 {
    picture = trip.picture(number, :middle) else continue
    first = picture.subjects.first() else continue
    told = story.tell(trip, number, :middle)
    is_past_subjects = strokes_of(picture).any(mark => mark.turn / 3 >= picture.subjects.size)
    expect is_past_subjects or not (told.contains(" drew ") or told.contains("The rest came of"))
    expect not (is_past_subjects and told.contains("before finishing {first.thing.label}"))
  }
}

test "a blue car is heard as a jar of blue jam" {
  marks = marks_of(study(:theo, [Subject { thing: :jam_jar, livery: :blue }]), 0)
  expect not marks.any(mark => mark.colour == Colour.red.pen)
}

// The colour that shows at each place on a grid over a figure.
fn colours_showing(figure: Figure) -> List<Colour> {
  bounds = figure.bounds()
  List
    .filled_by(400, i => bounds.at((F32(i % 20) + 0.5) / 20, (F32(i / 20) + 0.5) / 20))
    .filter_map(at => figure.parts.last_where(part => covers(Figure { parts: [part] }, at))?.colour)
}

test "a colour that's seen or called covers a quarter of its thing, whatever that's taken for" {
  var words = Set<Word>()
  for seed in 0..10 {
    for entry in whole_day(u32(seed), at_breakfast).log {
      outside = entry.stretch.left
      for sight in [outside.building, outside.machine] {
        if sight.livery is not none { words.add(sight.word) }
      }
    }
  }

  expect words.size == 10
  var hidden = List<Thing>()
  for word in words {
    for thing in [word.meant, word.mistaken, word.also_mistaken else word.mistaken] {
      placed = layout.arrange(study(:nora, [Subject { thing, livery: :purple }]))
      showing = colours_showing(placed[0].figure)
      if showing.count(colour => colour == :purple) * 4 < showing.size { hidden.push(thing) }
    }
  }

  expect hidden == []
}

// The strokes that outline a picture's first subject and colour it in.
fn body_of_first(picture: Picture) -> Int {
  marks_of(picture, 0).count(mark => mark.turn < Int(Stage.detail))
}

test "Nan's house and the goat are outlined and coloured in before their pictures trail off" (
  seed: u32,
  seating: Seating,
) {
  set_time_limit(2m)
  trip = whole_day(seed, seating)
  for child in [Child.nora, :theo] {
    seat = seating.seat_of(child)
    picture = trip.picture(47, seat) else panic("asleep too soon")
    expect picture.subjects[0].thing == (if seat == :middle { :goat } else { :nans_house })
    wakeful = Picture { ..picture, drowsiness: 0 }
    expect body_of_first(picture) == body_of_first(wakeful) and body_of_first(picture) > 0
    strokes = strokes_of(picture)
    expect strokes.size < strokes_of(wakeful).size * 3 / 4 and sleep.last_made(strokes).fade > 0.5
  }
}
