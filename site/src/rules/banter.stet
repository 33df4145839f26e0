// What shows in the children's speech bubbles. Their calls are painted, and the rest of it isn't.
import ./children { Child }
import ./day
import ./journey { Journey }

// A call hangs in the air for this many milliseconds, and any grumbling follows it.
pub const call_ms = 5200

table grumbles(child: Child) -> List<Str> {
  :nora => ["Could you be more specific?", "That seems unlikely.", "Your head is in the way."]
  :theo => ["Did it have an engine?", "Move over, I can't see!", "You're making it up."]
  :pip  => ["Where? Where?", "Was it a big one?", "I can only see elbows."]
}

table demand(child: Child) -> Str {
  :nora => "I believe it's my turn by the window."
  :theo => "Bagsy the window!"
  :pip  => "MY turn by the window!"
}

table war_cry(child: Child) -> Str {
  :nora => "I'm the eldest!"
  :theo => "Get off! I was here first!"
  :pip  => "NOT FAIR!"
}

// The words in a child's bubble just now, if there is one.
pub fn bubble(journey: Journey, child: Child, is_squabbling: Bool) -> Text? {
  // The middle child paints every call, so nothing may keep one from the viewer. The time is
  // written out, so that no slip in `call_ms` shortens it.
  spec own = journey.log[journey.log.size - 1].calls.filter(call => call.speaker == :child(child))
  claim if own.size > 0 and journey.elapsed < 5200 {
    result == own.map(call => call.phrase.text()).join(" ")
  }

  if shout(journey, child) is some(words) { return words }
  if is_squabbling { war_cry(child) } else { try mutter(journey, child) }
}

// What a child is calling out just now, if anything.
pub fn shout(journey: Journey, child: Child) -> Text? {
  claim if result is not none {
    child != journey.seating.middle and not has_dropped_off(journey, child)
  }

  own = journey.here().calls.filter(call => call.speaker == :child(child))
  if own.is_empty() or journey.elapsed >= call_ms { return none }
  spec entry = journey.here()
  prove entry.calls.has(own[0]) and own[0].speaker == :child(child)
  prove child != entry.seating.middle and journey.number() <= child.last_stretch(journey.bedtime)
  own.map(call => call.phrase.text()).join(" ")
}

pub fn mutter(journey: Journey, child: Child) -> Str? {
  number = journey.number()
  if has_dropped_off(journey, child) { return "z z z" }
  if journey.elapsed < call_ms or journey.is_at_pumps() { return none }
  is_in_middle = journey.seating.middle == child
  if is_in_middle and day.ends_leg(number) { return demand(child) }

  if child.drowsiness(number, journey.bedtime) == 2 { return "Are we nearly there yet?" }
  if child.drowsiness(number, journey.bedtime) == 4 { return "I'm not even tired…" }
  if is_in_middle and number % 3 == 1 { grumbles(child)[number / 3 % 3] } else { none }
}

pub fn has_dropped_off(journey: Journey, child: Child) -> Bool {
  claim if journey.has_arrived() { result }

  (journey.number(), journey.elapsed) >= (child.last_stretch(journey.bedtime), call_ms)
}
