// What's written down of a day, to keep it or to send it. A diary has the seed and the choices that
// were made. It has no countryside, calls or pictures, so those can only come from the rules.
import bytes { Bytes }
import codec
import ./children { Bedtime }
import ./day { stretch_count, stretches_per_leg }
import ./seating { Seating, at_breakfast }
import ./words { Word }

// Without this, a link could end in "-" or "_", which a message might take for punctuation.
const last_letter = "z"

// A car that's `stopped` is at the pumps or at Nan's. It's `in_hand` once the viewer has taken one.
pub type Stage = driving | stopped | in_hand

// `seatings` has the seats on each leg that has been begun, and `words` has the front seat's word
// on each stretch. `seating` is how they sit now, and `waiting` is the word for the next stretch.
// A diary that gives no `bedtime` was written before there was a late one.
pub data Diary {
  begun: Moment,
  seed: u32,
  seatings: List<Seating>,
  words: List<Word?>,
  seating: Seating,
  waiting: Word?,
  stage: Stage,
  bedtime: Bedtime = :early,
}
  where 1 <= words.size <= stretch_count
    and seatings.size == (words.size - 1) / stretches_per_leg + 1
    and seatings[0] == at_breakfast
    and words[0] is none
    and (every number in 0..words.size {
      words[number] is none
        or number < seatings[number / stretches_per_leg].middle.last_stretch(bedtime)
    })
    and (waiting is none or words.size < seating.middle.last_stretch(bedtime))
    and (stage == :driving or words.size % stretches_per_leg == 0)
    and (stage != :in_hand or words.size < stretch_count)
    and (stage != :driving and words.size < stretch_count or seating == seatings[seatings.size - 1])

pub Diary is Bytes

// The diary as it's written in a link. Words and children go by their names, and not by their
// places in a table, so an old link outlasts a new word.
pub fn Diary.code(self) -> Text {
  claim Diary.from_code(result) == self

  codec.base64_with(bytes.encode(self), codec.base64_url_safe) + last_letter
}

// This is none for a code that's cut short, or that breaks any of the `where` above.
pub fn Diary.from_code(code: Str) -> Diary? {
  written = try code.strip_suffix(last_letter)
  bytes.try_decode<Diary>(try codec.from_base64_exact(written, codec.base64_url_safe))
}

pub fn Diary.is_finished(self) -> Bool { @words.size == stretch_count and @stage == :stopped }

// Whether this is the same day as `earlier`, has all of its painting, and has got at least as far.
pub fn Diary.follows(self, earlier: Diary) -> Bool {
  (@begun, @seed, @bedtime) == (earlier.begun, earlier.seed, earlier.bedtime)
    and (earlier.words.size, earlier.stage != :driving) <= (@words.size, @stage != :driving)
    and @words[..earlier.words.size] == earlier.words
    and @seatings[..earlier.seatings.size] == earlier.seatings
}

// Whether this has some painting that `other` lacks, or else a word waiting where that has none.
pub fn Diary.has_more_than(self, other: Diary) -> Bool {
  not other.follows(self)
    or (@words.size == other.words.size and @waiting is not none and other.waiting is none)
}
