// A sentence or two on how a picture came about.
import ./children { drowsy_stretches }
import ./day { StretchNumber }
import ./journey { Journey }
import ./picture { Picture }
import ./seating { Seat }
import ./talk { Call }

pub fn tell(journey: Journey, number: StretchNumber, seat: Seat) -> Text {
  entry = journey.log[number]
  painted =
    journey.picture(number, seat) else return "{entry.seating.child_in(seat).title} was asleep."
  if seat == :middle { return tell_of_hearsay(painted, entry.calls) }
  "{painted.painter.title} had the {seat.name} window, and saw {things_in(painted)}."
}

fn tell_of_hearsay(painted: Picture, calls: [Call]) -> Text {
  name = painted.painter.title
  remarks =
    [painted.land?.remark, painted.sky?.remark].filter_map(remark => "“{try remark}”").join(" and ")
  if painted.subjects.is_empty() {
    return "Nobody called anything out, so {name} had only {remarks} to go on."
  }

  heard = calls
    .filter(call => call.phrase is :sight(_))
    .map(call => "“{call.phrase.text()}”")
    .join(" and ")

  // A last picture may stop anywhere, so its story says only what it was meant to have.
  (drew, came) = if painted.drowsiness == drowsy_stretches {
    ("dropped off before finishing a picture of", "was to come")
  } else {
    ("drew", "came")
  }

  "{name} heard {heard} and {drew} {things_in(painted)}. The rest {came} of {remarks}"
}

fn things_in(painted: Picture) -> Text {
  painted.subjects.map(subject => subject.thing.label).join(" and ")
}
