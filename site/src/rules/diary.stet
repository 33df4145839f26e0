// What's written down of a day, to keep it or to send it. A diary has the seed and the choices that
// were made. It has no countryside, calls or pictures, so those can only come from the rules.
import bytes { Bytes }
import codec
import ./children { Bedtime }
import ./day { StretchNumber, stretch_count, stretches_per_leg }
import ./seating { Seating, at_breakfast }
import ./words { Word }

// Without this, a link could end in "-" or "_", which a message might take for punctuation.
const last_letter = "z"

// A car that's `stopped` is at the pumps or at Nan's. It's `in_hand` once the viewer has taken one.
pub type Stage = driving | stopped | in_hand

// `seatings` has the seats on each leg that has been begun, and `words` has the front seat's word
// on each stretch. `seating` is how they sit now, and `waiting` is the word for the next stretch.
// A diary that gives no `bedtime` was written before there was a late one.
pub data Diary {
  begun: Moment,
  seed: u32,
  seatings: List<Seating>,
  words: List<Word?>,
  seating: Seating,
  waiting: Word?,
  stage: Stage,
  bedtime: Bedtime = :early,
}
  // It can't be from before 9:00, or run on past Nan's. `words.size` is how many stretches have
  // been begun, and so it's also the number of the next.
  where 1 <= words.size <= stretch_count
    // It can't lack the seats for a leg that has been begun, or have them for one that hasn't.
    and seatings.size == (words.size - 1) / stretches_per_leg + 1
    // Nobody can have changed seats before the first stop.
    and seatings[0] == at_breakfast
    // A word is called during the stretch before its own, so the first can't have one.
    and words[0] is none
    // No word can have gone into the middle child's last picture, or have come after it.
    and (every number in 0..words.size {
      words[number] is none
        or number < seatings[number / stretches_per_leg].middle.last_stretch(bedtime)
    })
    // Nor can the word that's waiting be too late in that way.
    and (waiting is none or words.size < seating.middle.last_stretch(bedtime))
    // The car can't have stopped partway through a leg.
    and (stage == :driving or words.size % stretches_per_leg == 0)
    // Nobody can have taken a hand at Nan's, where there are no seats to settle.
    and (stage != :in_hand or words.size < stretch_count)
    // Anywhere but at the pumps, they can't be out of the seats that this leg began with.
    and (stage != :driving and words.size < stretch_count or seating == seatings[seatings.size - 1])

pub Diary is Bytes

// The diary as it's written in a link. Words and children go by their names, and not by their
// places in a table, so an old link outlasts a new word.
pub fn Diary.code(self) -> Text {
  claim Diary.from_code(result) == self

  codec.base64_with(bytes.encode(self), codec.base64_url_safe) + last_letter
}

// This is none for a code that's cut short, or that breaks any of the `where` above.
pub fn Diary.from_code(code: Str) -> Diary? {
  written = try code.strip_suffix(last_letter)
  bytes.try_decode<Diary>(try codec.from_base64_exact(written, codec.base64_url_safe))
}

// The stretch that the car is on, or has stopped at the end of.
pub fn Diary.number(self) -> StretchNumber { @words.size - 1 }

// How far the day has got. A car that has stopped is further on than one still on that stretch.
fn Diary.progress(self) -> (Int, Bool) { (@number(), @stage != :driving) }

pub fn Diary.is_finished(self) -> Bool { @number() == stretch_count - 1 and @stage == :stopped }

// Whether this is the same day as `earlier`, has all of its painting, and has got at least as far.
pub fn Diary.follows(self, earlier: Diary) -> Bool {
  (@begun, @seed, @bedtime) == (earlier.begun, earlier.seed, earlier.bedtime)
    and earlier.progress() <= @progress()
    and @words[..earlier.words.size] == earlier.words
    and @seatings[..earlier.seatings.size] == earlier.seatings
}

// Whether this follows `other`, and doesn't lack a word that's waiting there either. Like
// `follows`, it's false of an unrelated day.
pub fn Diary.has_all_of(self, other: Diary) -> Bool {
  lacks_a_word = @number() == other.number() and @waiting is none and other.waiting is not none
  @follows(other) and not lacks_a_word
}
