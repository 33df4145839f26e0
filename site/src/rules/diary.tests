import crc
import ../helpers/days {
  Step, after, any_day, busiest_day, monday, nora_in_the_middle, old_code, our_day,
}
import ./children { Child }
import ./journey { Journey, stretch_ms }
import ./route
import ./seating { Seat }
import ./story

fn stories(journey: Journey) -> List<Text> {
  List.filled_by(journey.log.size * 3, i => story.tell(journey, i / 3, Seat.all[i % 3]))
}

test "our day comes back at the start of 11:30, with its word still waiting" {
  diary = after(our_day(10), [:call_out(:ferry), :drive(6000)]).diary(monday)
  var back = Journey.resume(diary)
  expect back.distance() == 10 and back.seating == nora_in_the_middle and back.prompt() == :ferry
  expect story.tell(back, 1, :middle)
    .starts_with("Pip heard “Crane!” and “Ferry!” and drew a gigantic bird and a fairy.")
  back.drive(stretch_ms)
  expect story.tell(back, 11, :middle)
    .starts_with("Nora heard “Castle!” and “Ferry!” and drew a parcel and a fairy.")
}

test "any day comes back story for story, and goes on as it would have" (
  seed: u32,
  legs: u8,
  steps: List<Step>,
  bedtime: Bedtime,
) {
  journey = any_day(seed, legs, steps, bedtime: bedtime)
  back = Journey.resume(journey.diary(monday))
  expect stories(back) == stories(journey) and back.is_in_hand == journey.is_in_hand
  onward = [Step.drive_to_a_stop, :leave_pumps]
  expect after(back, onward).log == after(journey, onward).log
}

test "a day follows its own past, whatever is done" (
  legs: u8,
  steps: List<Step>,
  more: List<Step>,
) {
  journey = any_day(7, legs, steps)
  expect after(journey, more).diary(monday).follows(journey.diary(monday))
}

test "a day doesn't follow its future, another painting or another day" {
  ours = our_day(12).diary(monday)
  expect not our_day(11).diary(monday).follows(ours)
  expect not our_day(47).diary(monday).follows(our_day(48).diary(monday))
  expect not our_day(13).diary(monday + 1ms).follows(ours)
  expect not Diary { ..ours, seed: 8 }.follows(ours)
  expect not Diary { ..ours, bedtime: :early }.follows(ours)
  expect not after(our_day(10), [:drive_to_a_stop]).diary(monday).follows(ours)
  expect not after(our_day(7), [:drive_to_a_stop, :leave_pumps])
    .diary(monday)
    .follows(our_day(8).diary(monday))
}

test "a day has all of its own past, but not of a word that it lacks, or of another day" {
  ours = our_day(3).diary(monday)
  with_word = after(our_day(3), [:call_out(:ewe)]).diary(monday)
  expect ours.number() == 3 and ours.has_all_of(ours) and ours.has_all_of(our_day(2).diary(monday))
  expect with_word.has_all_of(ours) and not ours.has_all_of(with_word)
  expect our_day(4).diary(monday).has_all_of(with_word)
  expect not ours.has_all_of(our_day(4).diary(monday))
  expect not ours.has_all_of(Diary { ..ours, seed: 8 })
}

test "the longest code is well within 500 characters, and no part of it is a day" {
  diary = busiest_day(4_294_967_295).diary(Moment.from_seconds(each(-1, 1) * 576_460_752_303))
  expect diary.words.count(word => word is not none) == 46
  code = diary.code()
  expect code.size < 400 and Diary.from_code(code) == diary
  for size in 0..code.size { expect Diary.from_code(code[..size]) is none }
  for size in 0..code.size - 1 { expect Diary.from_code(code[..size] + last_letter) is none }
  expect Diary.from_code(code + "A") is none
}

test "any day's code is short, and ends in nothing that a message would take for punctuation" (
  seed: u32,
  legs: u8,
  steps: List<Step>,
  begun: Moment,
) {
  code = any_day(seed, legs, steps).diary(begun).code()
  expect code.size < 400 and code[code.size - 1] is not '-' | '_'
}

// A diary's fields, with none of its rules.
data Forgery is Bytes {
  begun: Moment = monday,
  seed: u32 = 7,
  seatings: List<Seats> = [breakfast],
  words: List<Word?> = [none],
  seating: Seats = breakfast,
  waiting: Word? = none,
  stage: Stage = :driving,
  bedtime: Bedtime = :late,
}

data Seats { left: Child, middle: Child, right: Child }

const breakfast = Seats { left: :nora, middle: :pip, right: :theo }
const swapped = Seats { left: :pip, middle: :nora, right: :theo }

fn quiet(stretches: Int) -> Forgery {
  Forgery {
    seatings: List.filled(stretches.ceil_div(8), breakfast),
    words: List.filled(stretches, none),
  }
}

fn theo_in_the_middle(stretches: Int) -> Forgery {
  var forgery = Forgery {
    ..quiet(stretches),
    seating: Seats { left: :nora, middle: :theo, right: :pip },
  }

  forgery.seatings[5] = forgery.seating
  forgery
}

fn with_word(take forgery: Forgery, number: Int) -> Forgery {
  forgery.words[number] = :ferry
  forgery
}

fn is_refused(forgery: Forgery) -> Bool {
  Diary.from_code(codec.base64_url(bytes.encode(forgery)) + last_letter) is none
}

test "a day that the rules don't allow is refused, and its nearest neighbour isn't" {
  crowded = Seats { ..breakfast, left: :pip }
  waiting_at_8_15 = Forgery { ..theo_in_the_middle(46), waiting: :ewe }
  called_at_8_30 = with_word(theo_in_the_middle(48), 46)
  pairs = [
    (quiet(0), quiet(1)),
    (quiet(49), quiet(48)),
    (Forgery { ..quiet(8), seatings: [breakfast, breakfast] }, quiet(8)),
    (Forgery { ..quiet(9), seatings: [breakfast] }, quiet(9)),
    (Forgery { seatings: [swapped], seating: swapped }, Forgery {}),
    (with_word(quiet(2), 0), with_word(quiet(2), 1)),
    (with_word(quiet(48), 44), with_word(quiet(48), 43)),
    (Forgery { ..quiet(44), waiting: :ewe }, Forgery { ..quiet(43), waiting: :ewe }),
    (with_word(theo_in_the_middle(48), 47), called_at_8_30),
    (Forgery { ..called_at_8_30, bedtime: :early }, called_at_8_30),
    (Forgery { ..theo_in_the_middle(47), waiting: :ewe }, waiting_at_8_15),
    (Forgery { ..waiting_at_8_15, bedtime: :early }, waiting_at_8_15),
    (Forgery { ..quiet(7), stage: :stopped }, Forgery { ..quiet(8), stage: :stopped }),
    (Forgery { ..quiet(48), stage: :in_hand }, Forgery { ..quiet(40), stage: :in_hand }),
    (Forgery { ..quiet(8), seating: swapped }, quiet(8)),
    (
      Forgery { ..quiet(48), stage: :stopped, seating: swapped },
      Forgery { ..quiet(40), stage: :stopped, seating: swapped },
    ),
    (
      Forgery { ..quiet(8), stage: :stopped, seating: crowded },
      Forgery { ..quiet(8), stage: :stopped, seating: swapped },
    ),
  ]

  for (forged, fair) in pairs { expect is_refused(forged) and not is_refused(fair) }
}

test "a damaged code is refused, or else is a day that can be driven on" (at: u16, byte: u8) {
  var written = bytes.encode(our_day(20).diary(monday))
  written[at % written.size] = byte
  diary = Diary.from_code(codec.base64_url(written) + last_letter) else return
  expect after(Journey.resume(diary), [:drive_to_a_stop]).diary(diary.begun).follows(diary)
}

// Kept days and sent links have only a seed and some choices. So a change to the route, the talk or
// the misunderstandings would alter their past, and these would then fail.
test "a link that has been sent still opens the same day" {
  expect Diary.from_code(old_code) == Diary { ..our_day(48).diary(monday), bedtime: :early }
}

test "each seed has the countryside and the pictures that it has always had" {
  var sum: u32 = 0
  for seed in List.filled_by(100, i => u32(i)) + [4_294_967_295] {
    for journey in [busiest_day(seed, bedtime: :early), any_day(seed, 6, [], bedtime: :early)] {
      for entry in journey.log {
        sum = crc.crc32(sum, bytes.encode(Road { stretch: entry.stretch }))
      }

      sum = crc.crc32(sum, stories(journey).join(" "))
    }
  }

  expect sum == 3_301_937_884
}

data Road is Bytes { stretch: route.Stretch }
