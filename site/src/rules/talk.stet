// What the children at the windows notice, and what they say about it.
import ./children { Bedtime, Child }
import ./day { StretchNumber, stretches_per_leg }
import ./route { Sight, Stretch, View }
import ./seating { Seating }
import ./words { Land, Sky, Word }

pub type Phrase = sight(Sight) | land(Land) | sky(Sky)
pub type Speaker = child(Child) | front_seat
pub data Call { speaker: Speaker, phrase: Phrase }

pub fn Phrase.text(self) -> Text {
  match self {
    :land(land) => land.remark
    :sky(sky) => sky.remark
    :sight(sight) => exclaim(name_of(sight))
  }
}

fn name_of(sight: Sight) -> Text {
  livery = sight.livery else return sight.word.spelling
  "{livery.name} {sight.word.spelling}"
}

fn exclaim(name: Str) -> Text { "{name[..1].upper_ascii()}{name[1..]}!" }

// Nobody misses a landmark. Otherwise, a child goes by what they care about.
pub fn first_noticed(child: Child, outside: View) -> Sight {
  outside.landmark else favourite(child, outside)
}

pub fn also_noticed(child: Child, outside: View, number: StretchNumber) -> Sight {
  if first_noticed(child, outside).word.meant.kind != child.interest {
    return favourite(child, outside)
  }

  is_even = number % 2 == 0
  match child {
    :nora => if is_even { outside.animal } else { outside.machine }
    :theo => if is_even { outside.building } else { outside.animal }
    :pip => if is_even { outside.machine } else { outside.building }
  }
}

fn favourite(child: Child, outside: View) -> Sight {
  match child.interest {
    :building => outside.building
    :machine => outside.machine
    else => outside.animal
  }
}

// Everything that's said during one stretch. `prompt` is a word from the front seat.
pub fn calls(
  stretch: Stretch,
  seating: Seating,
  number: StretchNumber,
  bedtime: Bedtime,
  prompt: Word?,
) -> List<Call> {
  claim every call in result { is_honest(call, stretch, seating, number, bedtime) }
  claim has_prompt_alone(result, prompt)
  claim leaves_nothing_out(result, stretch, seating, number, bedtime)

  // The middle band has room for two things.
  claim if stretch.left.landmark is none or stretch.right.landmark is none {
    result.count(call => call.phrase is :sight(_)) <= 2
  }

  var said = List<Call>()
  if remarker(seating, number, bedtime) is some(child) {
    begins_leg = number % stretches_per_leg == 0
    if begins_leg {
      said.push(Call { speaker: :child(child), phrase: :land(stretch.land) })
    }

    // After a stop, the child who last spoke of the weather may be the one who needs telling.
    if begins_leg or route.sky_changes_at(number) {
      said.push(Call { speaker: :child(child), phrase: :sky(stretch.sky) })
    }
  }

  // The middle band has room for two things, so small talk gives way to a grown-up.
  is_chatty = prompt is none and not is_lull(seating, number, bedtime)
  left = call_from(seating.left, stretch.left, number, bedtime, is_chatty)
  right = call_from(seating.right, stretch.right, number, bedtime, is_chatty)
  (loudest, other) = if stretch.left.landmark is none { (right, left) } else { (left, right) }
  if loudest is some(call) { said.push(call) }
  if other is some(call) { said.push(call) }
  if prompt is some(word) {
    said.push(Call { speaker: :front_seat, phrase: :sight(Sight { word }) })
  }

  said
}

// Every third landmark, starting with the crane, gets the middle band to itself. That stops once a
// window child is asleep, since there may be nobody to call the landmark out.
fn is_lull(seating: Seating, number: StretchNumber, bedtime: Bedtime) -> Bool {
  number % 3 == route.crane_stretch
    and seating.left.is_awake(number, bedtime)
    and seating.right.is_awake(number, bedtime)
}

fn call_from(
  child: Child,
  outside: View,
  number: StretchNumber,
  bedtime: Bedtime,
  is_chatty: Bool,
) -> Call? {
  if not child.is_awake(number, bedtime) { return none }
  if outside.landmark is none and not is_chatty { return none }
  Call { speaker: :child(child), phrase: :sight(first_noticed(child, outside)) }
}

// The two windows take turns to remark on the land and the weather, for as long as both are awake.
fn remarker(seating: Seating, number: StretchNumber, bedtime: Bedtime) -> Child? {
  (first, second) = if number / 2 % 4 < 2 {
    (seating.left, seating.right)
  } else {
    (seating.right, seating.left)
  }

  if first.is_awake(number, bedtime) {
    first
  } else if second.is_awake(number, bedtime) {
    second
  } else {
    none
  }
}

// A child who's awake calls out any landmark at their window. Someone remarks on each new land and
// each new sky, and on the sky again after a stop, for as long as either window is awake.
pub spec fn leaves_nothing_out(
  said: [Call],
  stretch: Stretch,
  seating: Seating,
  number: StretchNumber,
  bedtime: Bedtime,
) -> Bool {
  is_anyone_awake =
    number <= seating.left.last_stretch(bedtime) or number <= seating.right.last_stretch(bedtime)
  has_landmark_of(said, seating.left, stretch.left, number, bedtime)
    and has_landmark_of(said, seating.right, stretch.right, number, bedtime)
    and (if is_anyone_awake and number % stretches_per_leg == 0 {
      said.any(call => call.phrase == :land(stretch.land))
        and said.any(call => call.phrase == :sky(stretch.sky))
    })
    and (if is_anyone_awake and route.sky_changes_at(number) {
      said.any(call => call.phrase == :sky(stretch.sky))
    })
}

spec fn has_landmark_of(
  said: [Call],
  child: Child,
  outside: View,
  number: Int,
  bedtime: Bedtime,
) -> Bool {
  if number <= child.last_stretch(bedtime) and outside.landmark is some(landmark) {
    said.has(Call { speaker: :child(child), phrase: :sight(landmark) })
  }
}

// The front seat makes one call if there's a prompt, which is just that word, and otherwise none.
pub spec fn has_prompt_alone(said: [Call], prompt: Word?) -> Bool {
  phrases = said.filter(call => call.speaker == :front_seat).map(call => call.phrase)
  if prompt is some(word) { phrases == [Phrase.sight(Sight { word })] } else { phrases.is_empty() }
}

// A child speaks only when awake and at a window, and only of what that window shows. The front
// seat may make things up, and answers to `has_prompt_alone`.
pub spec fn is_honest(
  call: Call,
  stretch: Stretch,
  seating: Seating,
  number: Int,
  bedtime: Bedtime,
) -> Bool {
  :child(child) = call.speaker else return true
  outside = if child == seating.left { stretch.left } else { stretch.right }
  is_true = match call.phrase {
    :sight(sight) => outside.shows(sight)
    :land(land) => land == stretch.land
    :sky(sky) => sky == stretch.sky
  }

  is_true and child != seating.middle and number <= child.last_stretch(bedtime)
}
