// What goes into one child's picture of one stretch. The strokes are made from this alone.
import ./children { Child }
import ./day { StretchNumber }
import ./route { Sight, Stretch, View }
import ./talk { Call }
import ./things { Thing }
import ./words { Land, Livery, Sky, Word }

// `caption` is the word that the child writes beside the thing.
pub data Subject { thing: Thing, livery: Livery? = none, caption: Word? = none }

pub type Source = window(terrain: Int) | hearsay

// The subjects are in order of importance.
pub data Picture {
  painter: Child,
  number: StretchNumber,
  drowsiness: Int,
  source: Source,
  land: Land?,
  sky: Sky?,
  subjects: List<Subject>,
}

pub fn from_window(
  painter: Child,
  number: StretchNumber,
  drowsiness: Int,
  stretch: Stretch,
  outside: View,
) -> Picture {
  claim is_seen(result, stretch, outside) and result.painter == painter and result.number == number

  (first, second) =
    (talk.first_noticed(painter, outside), talk.also_noticed(painter, outside, number))
  subjects: List<Subject> = [
    Subject { thing: first.word.meant, livery: first.livery, caption: first.word },
    Subject { thing: second.word.meant, livery: second.livery },
  ]

  Picture {
    painter,
    number,
    drowsiness,
    source: :window(outside.terrain),
    land: stretch.land,
    sky: stretch.sky,
    subjects,
  }
}

// The middle child's picture, which is given no seed and no view. `now` is what was said on this
// stretch, and `so_far` is all that's been said today.
pub fn from_hearsay(
  painter: Child,
  number: StretchNumber,
  drowsiness: Int,
  now: [Call],
  so_far: [Call],
) -> Picture {
  claim is_hearsay(result, now, so_far) and result.painter == painter and result.number == number

  var picture = Picture {
    painter,
    number,
    drowsiness,
    source: :hearsay,
    land: none,
    sky: none,
    subjects: [],
  }

  for call in so_far {
    // Nobody mishears what they said themselves, before they lost their window.
    if call.speaker == :child(painter) { continue }
    if call.phrase is :land(land) { picture.land = land }
    if call.phrase is :sky(sky) { picture.sky = sky }
  }

  for call in now {
    :sight(sight) = call.phrase else continue
    thing = imagine(painter, sight.word, number)
    picture.subjects.push(Subject { thing, livery: sight.livery, caption: sight.word })
  }

  picture
}

// Where a word can be taken in two ways, a child takes it in the way that interests them.
fn imagine(child: Child, word: Word, number: StretchNumber) -> Thing {
  other = word.also_mistaken else return word.mistaken
  (likes_first, likes_other) = (word.mistaken.kind == child.interest, other.kind == child.interest)
  takes_first = if likes_first == likes_other { number / 3 % 2 == 0 } else { likes_first }
  if takes_first { word.mistaken } else { other }
}

// The picture has its stretch's land and sky, and two different things that its window shows. One
// is of the kind that the painter cares about, and a landmark always comes first.
pub spec fn is_seen(picture: Picture, stretch: Stretch, outside: View) -> Bool {
  picture.source == :window(outside.terrain)
    and picture.land == stretch.land
    and picture.sky == stretch.sky
    and picture.subjects.size == 2
    and picture.subjects[0].thing != picture.subjects[1].thing
    and (every subject in picture.subjects {
      any sight: Sight { outside.shows(sight) and is_likeness(subject, sight) }
    })
    and (any subject in picture.subjects { subject.thing.kind == picture.painter.interest })
    and (if outside.landmark is some(landmark) { is_likeness(picture.subjects[0], landmark) })
}

spec fn is_likeness(subject: Subject, sight: Sight) -> Bool {
  subject.thing == sight.word.meant
    and subject.livery == sight.livery
    and (subject.caption is none or subject.caption == sight.word)
}

// Each thing that was just called out is in the picture once, in the order of the calls, and
// nothing else is. The land and the sky go by the latest word on each from someone else, and are
// blank until there is one.
pub spec fn is_hearsay(picture: Picture, now: [Call], so_far: [Call]) -> Bool {
  sightings = now.filter(call => call.phrase is :sight(_))
  from_others = so_far.filter(call => call.speaker != :child(picture.painter))
  picture.source == :hearsay
    and picture.subjects.size == sightings.size
    and (every i in 0..sightings.size { is_taken_from(picture.subjects[i], sightings[i]) })
    and picture.land == from_others.filter_map(land_in).last()
    and picture.sky == from_others.filter_map(sky_in).last()
}

spec fn land_in(call: Call) -> Land? {
  if call.phrase is :land(land) { land } else { none }
}

spec fn sky_in(call: Call) -> Sky? {
  if call.phrase is :sky(sky) { sky } else { none }
}

spec fn is_taken_from(subject: Subject, call: Call) -> Bool {
  call.phrase is :sight(sight)
    and subject.caption == sight.word
    and subject.livery == sight.livery
    and (subject.thing == sight.word.mistaken or sight.word.also_mistaken == subject.thing)
}
