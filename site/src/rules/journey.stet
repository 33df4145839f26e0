// The day so far: how far the car has come, and who sat where and said what along the way.
import ./children { Bedtime, Child }
import ./day { StretchNumber, stretch_count, stretches_per_leg }
import ./diary { Diary }
import ./picture { Picture, from_hearsay, from_window, is_hearsay, is_seen }
import ./route { Stretch }
import ./seating { Seat, Seating, at_breakfast }
import ./talk { Call }
import ./words { Word }

// A stretch takes this many milliseconds to drive.
pub const stretch_ms = 8000

pub type Milliseconds = Int where 0 <= it <= stretch_ms

pub data Entry { stretch: Stretch, seating: Seating, calls: List<Call> }

// The log's last entry is for the stretch that the car is on, and `elapsed` is the time spent on
// it. `prompts` has the viewer's words, by the stretch that each is called out on. `is_in_hand`
// says that the viewer has taken a hand at this stop, so the children wait for as long as it takes.
pub type Journey {
  pub readonly seed: u32,
  pub readonly bedtime: Bedtime,
  pub readonly log: List<Entry>,
  pub readonly seating: Seating,
  pub readonly elapsed: Milliseconds = 0,
  prompts: Map<Int, Word> = Map(),
  pub readonly is_in_hand: Bool = false,
}
  claim 1 <= @log.size <= stretch_count
  // The countryside depends on the seed, and on nothing that anyone does in the car.
  claim every number in 0..@log.size { @log[number].stretch == route.stretch_at(@seed, number) }
  claim every number in 0..@log.size { has_honest_calls(@log[number], number, @bedtime) }
  claim every number in 0..@log.size {
    talk.leaves_nothing_out(
      @log[number].calls,
      @log[number].stretch,
      @log[number].seating,
      number,
      @bedtime,
    )
  }
  // What was said can be worked out again from the road, the seats and the viewer's words.
  claim every number in 0..@log.size {
    @log[number] == entry_for(@seed, @bedtime, number, @log[number].seating, @prompts.get(number))
  }
  // The front seat says the viewer's words, once each, and nothing else.
  claim every number in 0..@log.size {
    talk.has_prompt_alone(@log[number].calls, @prompts.get(number))
  }
  // None of them is wasted on a child who's asleep, or who drops off in that picture.
  claim every number, _ in @prompts {
    0 < number <= @log.size
      and number
        < (if number < @log.size { @log[number].seating } else { @seating }).middle.last_stretch(
          @bedtime
        )
  }
  // They set off in the breakfast seats, and the bands change places only after a petrol stop.
  claim @log[0].seating == at_breakfast
  claim every number in 1..@log.size {
    has_pumps(number - 1) or @log[number].seating == @log[number - 1].seating
  }
  claim every number in 0..@log.size {
    @log[number].seating == @log[number / stretches_per_leg * stretches_per_leg].seating
  }
  // On the road, the children are in the seats that the log gives them.
  claim @is_at_pumps() or @seating == @log[@number()].seating
  // No stop inherits the hand that was taken at another.
  claim if @is_in_hand { @is_at_pumps() }
  // These hold of any method that's added later, too.
  claim every pub method { @seed == old @seed and keeps_the_past(old @log, @log) }
  claim every pub method { @bedtime == old @bedtime }
  claim every pub method except [change_seats] { @seating == old @seating }
  claim every pub method except [call_out] { @prompts == old @prompts }
  claim every pub method except [take_hand, leave_pumps] { @is_in_hand == old @is_in_hand }
  claim every pub method except [drive, leave_pumps] {
    @log == old @log and @elapsed == old @elapsed
  }

pub fn Journey.new(seed: u32) -> Journey {
  claim result.seed == seed and result.time_driven() == 0 and not result.is_in_hand
  claim result.prompts.size == 0 and result.bedtime == :late

  Journey {
    seed,
    bedtime: :late,
    log: [entry_for(seed, :late, 0, at_breakfast, none)],
    seating: at_breakfast,
  }
}

// Takes a day up again, at its stop, or else at the start of its stretch.
pub fn Journey.resume(diary: Diary) -> Journey {
  claim never panics
  claim result.seed == diary.seed
    and result.bedtime == diary.bedtime
    and result.log.size == diary.words.size
  claim every number in 0..diary.words.size {
    result.log[number].seating == diary.seatings[number / stretches_per_leg]
      and result.prompts.get(number) == diary.words[number]
  }

  claim result.seating == diary.seating and result.prompt() == diary.waiting
  claim result.is_in_hand == (diary.stage == :in_hand)
  claim result.elapsed == (if diary.stage == :driving { 0 } else { stretch_ms })

  var prompts = Map<Int, Word>()
  for number, prompt in diary.words {
    invariant every at: Int {
      prompts.get(at) == (if 0 <= at < number { diary.words[at] } else { none })
    }

    if prompt is some(word) { prompts[number] = word }
  }

  if diary.waiting is some(word) { prompts[diary.words.size] = word }

  Journey {
    seed: diary.seed,
    bedtime: diary.bedtime,
    log: List.filled_by(diary.words.size, number => {
      entry_for(
        diary.seed,
        diary.bedtime,
        number,
        diary.seatings[number / stretches_per_leg],
        diary.words[number],
      )
    }),
    seating: diary.seating,
    elapsed: if diary.stage == :driving { 0 } else { stretch_ms },
    prompts,
    is_in_hand: diary.stage == :in_hand,
  }
}

pub fn Journey.diary(self, begun: Moment) -> Diary {
  claim never panics

  is_stopped = @is_at_pumps() or @has_arrived()
  legs = @number() / stretches_per_leg + 1
  Diary {
    begun,
    seed: @seed,
    seatings: List.filled_by(legs, leg => @log[leg * stretches_per_leg].seating),
    words: List.filled_by(@log.size, number => @prompts.get(number)),
    seating: @seating,
    waiting: @prompt(),
    stage: if @is_in_hand { :in_hand } else if is_stopped { :stopped } else { :driving },
    bedtime: @bedtime,
  }
}

fn entry_for(
  seed: u32,
  bedtime: Bedtime,
  number: StretchNumber,
  seating: Seating,
  prompt: Word?,
) -> Entry {
  stretch = route.stretch_at(seed, number)
  Entry { stretch, seating, calls: talk.calls(stretch, seating, number, bedtime, prompt) }
}

pub fn Journey.number(self) -> StretchNumber {
  claim result + 1 == @log.size

  @log.size - 1
}

// The log's entry for the stretch that the car is on.
pub fn Journey.here(self) -> read Entry { @log[@number()] }

// The word that the front seat will call out as the next stretch begins.
pub fn Journey.prompt(self) -> Word? { @prompts.get(@log.size) }

// A child may drop off before beginning on a word that comes in their last picture.
pub fn Journey.is_hushed(self) -> Bool { @log.size >= @seating.middle.last_stretch(@bedtime) }

// How far the car has come, in stretches.
pub fn Journey.distance(self) -> F32 { F32(@number()) + F32(@elapsed) / stretch_ms }

pub fn Journey.has_arrived(self) -> Bool { @log.size == stretch_count and @elapsed == stretch_ms }

pub fn Journey.is_at_pumps(self) -> Bool {
  claim result == (has_pumps(@log.size - 1) and @elapsed == stretch_ms)

  day.ends_leg(@number()) and @elapsed == stretch_ms and not @has_arrived()
}

// The car waits at the end of each leg.
pub fn Journey.drive(edit self, time: Milliseconds) {
  claim every number in (old @log.size)..@log.size { @log[number].seating == @seating }
  claim if old @is_at_pumps() { @is_at_pumps() and @log.size == old @log.size }

  // It goes as far as the time takes it, but never past a petrol stop or Nan's.
  spec leg_end = ((old @number()) / stretches_per_leg + 1) * stretches_per_leg * stretch_ms
  claim @time_driven() == min((old @time_driven()) + time, leg_end)
  claim every number in (old @number())..@number() { not has_pumps(number) }

  total = @elapsed + time
  if total < stretch_ms or day.ends_leg(@number()) {
    @elapsed = min(total, stretch_ms)
  } else {
    @begin_stretch(total - stretch_ms)
  }
}

pub fn Journey.take_hand(edit self) {
  claim identical(self, Journey { ..old self, is_in_hand: old @is_at_pumps() })

  @is_in_hand = @is_at_pumps()
}

pub fn Journey.change_seats(edit self, seating: Seating) {
  claim @seating == (if old @is_at_pumps() { seating } else { old @seating })

  if @is_at_pumps() { @seating = seating }
}

pub fn Journey.leave_pumps(edit self) {
  claim if old @is_at_pumps() {
    @log.size == old @log.size + 1 and @log[@number()].seating == @seating and @elapsed == 0
  } else {
    identical(self, old self)
  }

  claim not @is_in_hand

  if @is_at_pumps() { @begin_stretch(0) }
}

pub fn Journey.call_out(edit self, word: Word) {
  claim @prompt()
    == (if @log.size < @seating.middle.last_stretch(@bedtime) { some(word) } else { none })
  claim every number in 0..@log.size { @prompts.get(number) == (old @prompts).get(number) }

  if not @is_hushed() { @prompts[@log.size] = word }
}

fn Journey.begin_stretch(edit self, elapsed: Milliseconds) {
  require @log.size < stretch_count

  @log.push(entry_for(@seed, @bedtime, @log.size, @seating, @prompt()))
  (@elapsed, @is_in_hand) = (elapsed, false)
}

// The picture in one band of a stretch that the car has reached, or none if its child is asleep.
pub fn Journey.picture(self, number: StretchNumber, seat: Seat) -> Picture? {
  require number < @log.size

  spec sitter = @log[number].seating.child_in(seat)
  claim (result is none) == (number > sitter.last_stretch(@bedtime))
  claim if result is some(painted) { painted.painter == sitter and painted.number == number }
  claim if result is some(painted) { painted.drowsiness == sitter.drowsiness(number, @bedtime) }
  claim if seat == :middle and result is some(painted) {
    is_hearsay(painted, @log[number].calls, @log[..=number].flat_map(entry => entry.calls))
  }

  spec stretch = route.stretch_at(@seed, number)
  claim if seat == :left and result is some(painted) { is_seen(painted, stretch, stretch.left) }
  claim if seat == :right and result is some(painted) { is_seen(painted, stretch, stretch.right) }

  entry = @log[number]
  painter = entry.seating.child_in(seat)
  if not painter.is_awake(number, @bedtime) { return none }
  drowsiness = painter.drowsiness(number, @bedtime)
  match seat {
    :left => from_window(painter, number, drowsiness, entry.stretch, entry.stretch.left)
    :middle => from_hearsay(painter, number, drowsiness, entry.calls, @said_up_to(number))
    :right => from_window(painter, number, drowsiness, entry.stretch, entry.stretch.right)
  }
}

fn Journey.said_up_to(self, number: StretchNumber) -> List<Call> {
  require number < @log.size

  claim every call in result {
    any earlier in 0..=number { @log[earlier].calls.has(call) }
  }

  @log[..number + 1].flat_map(entry => entry.calls)
}

// The middle picture can't give the view away. On any two roads, the same child who has heard the
// same words paints the same picture.
pub proof fn words_decide_the_middle(one: Journey, other: Journey, number: StretchNumber) {
  require number < one.log.size, number < other.log.size
  require one.log[number].seating.middle == other.log[number].seating.middle
  require tires_alike(one, other, one.log[number].seating.middle, number)
  require every earlier in 0..=number { one.log[earlier].calls == other.log[earlier].calls }
  claim one.picture(number, :middle) == other.picture(number, :middle)
}

// On the same road, a child paints the same picture from the same window, whatever else has gone
// on.
pub proof fn seed_decides_a_window(
  one: Journey,
  other: Journey,
  number: StretchNumber,
  seat: Seat,
) {
  require number < one.log.size, number < other.log.size, one.seed == other.seed, seat != :middle
  require one.log[number].seating.child_in(seat) == other.log[number].seating.child_in(seat)
  require tires_alike(one, other, one.log[number].seating.child_in(seat), number)
  claim one.picture(number, seat) == other.picture(number, seat)
}

// The land and the weather never change without a word to the middle child. This goes by the road
// itself, and not by the timetable that the calls share with their own claim.
pub proof fn changes_are_remarked_on(journey: Journey, number: StretchNumber) {
  require 0 < number < journey.log.size

  spec before = journey.log[number - 1].stretch
  spec now = journey.log[number]
  claim if now.stretch.land != before.land {
    now.calls.any(call => call.phrase == :land(now.stretch.land))
  }

  claim if now.stretch.sky != before.sky {
    now.calls.any(call => call.phrase == :sky(now.stretch.sky))
  }
}

// Whoever sits where, a day with the late bedtime has Nan's house in a window's band.
pub proof fn nans_house_is_painted(journey: Journey) {
  require journey.bedtime == :late, journey.has_arrived()
  claim any seat: Seat {
    seat != :middle
      and journey.picture(47, seat) is some(painted)
      and painted.subjects[0].thing == :nans_house
  }
}

// Nora and Theo each call it out and paint it, if they have a window.
pub proof fn nan_is_greeted(journey: Journey, seat: Seat) {
  require journey.bedtime == :late, journey.log.size == 48, seat != :middle
  require journey.log[47].seating.child_in(seat) != :pip

  claim journey.log[47].calls.has(greeting_from(journey.log[47].seating.child_in(seat)))
  claim journey.picture(47, seat) is some(painted) and painted.subjects[0].thing == :nans_house
}

// Whichever of them has the middle paints a goat, and no other subject.
pub proof fn nanny_is_a_goat(journey: Journey) {
  require journey.bedtime == :late, journey.log.size == 48, journey.log[47].seating.middle != :pip
  claim journey.picture(47, :middle) is some(painted)
    and painted.subjects.size == 1
    and painted.subjects[0].thing == :goat

  spec seating = journey.log[47].seating
  spec caller = if seating.left == :pip { seating.right } else { seating.left }
  prove journey.prompts.get(47) is none
  prove journey.log[47].calls == [greeting_from(caller)]
}

// Scrolling back finds each picture as it was painted.
pub proof fn pictures_last(then: Journey, now: Journey, number: StretchNumber, seat: Seat) {
  require number < then.log.size, keeps_the_past(then.log, now.log), then.bedtime == now.bedtime
  claim now.picture(number, seat) == then.picture(number, seat)
}

// A day comes back with every stretch, seat and call that it had, and so with the same pictures and
// stories. It's at the same stop, or else at the start of the same stretch.
pub proof fn comes_back(journey: Journey, begun: Moment) {
  spec back = Journey.resume(journey.diary(begun))
  claim back.seed == journey.seed and back.bedtime == journey.bedtime and back.log == journey.log
  claim back.seating == journey.seating and back.prompt() == journey.prompt()
  claim back.is_in_hand == journey.is_in_hand
  claim back.elapsed
    == (if journey.is_at_pumps() or journey.has_arrived() { stretch_ms } else { 0 })
}

// A diary that follows another can take its place, and none of the painting is lost.
pub proof fn following_keeps_the_past(earlier: Diary, later: Diary) {
  require later.follows(earlier)

  spec then = Journey.resume(earlier)
  spec now = Journey.resume(later)
  claim keeps_the_past(then.log, now.log) and then.time_driven() <= now.time_driven()
  claim then.bedtime == now.bedtime
}

// The stretches that end at a petrol station are written out, so that no slip in day.stet moves
// one.
spec fn has_pumps(number: Int) -> Bool { number is 7 | 15 | 23 | 31 | 39 }

// The bedtimes differ only for Theo, and only from 7:30 pm.
spec fn tires_alike(one: Journey, other: Journey, child: Child, number: Int) -> Bool {
  one.bedtime == other.bedtime or child != :theo or number < 42
}

spec fn greeting_from(child: Child) -> Call {
  Call { speaker: :child(child), phrase: :sight(route.Sight { word: :nanny }) }
}

spec fn Journey.time_driven(self) -> Int { (@log.size - 1) * stretch_ms + @elapsed }

spec fn keeps_the_past(before: [Entry], after: [Entry]) -> Bool {
  before.size <= after.size and (every number in 0..before.size { after[number] == before[number] })
}

spec fn has_honest_calls(entry: Entry, number: Int, bedtime: Bedtime) -> Bool {
  every call in entry.calls {
    talk.is_honest(call, entry.stretch, entry.seating, number, bedtime)
  }
}
