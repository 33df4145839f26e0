// The journey that's under way, and the viewer's say in it.
import ../art/sketchbook { Mood }
import ../rules/banter
import ../rules/children { Child }
import ../rules/diary { Diary }
import ../rules/journey { Journey }
import ../rules/seating { Seating }
import ../rules/words { Word }
import ./glovebox

const hurry = 3

pub var today = Journey(1)
var begun = Moment.epoch()
pub var departures = 0
pub var is_squabbling = false
pub var is_paused = false
pub var is_hurrying = false

pub live diary = @today.diary(@begun)

pub fn set_off(from: Diary) {
  claim @today == Journey.resume(from)

  squabble.stop()
  (@today, @begun) = (Journey.resume(from), from.begun)
  @departures += 1
  (@is_squabbling, @is_paused) = (false, false)
}

pub fn pass_time(milliseconds: Int) {
  // No frame is long enough to skip a call's bubble.
  proved require milliseconds * hurry < banter.call_ms

  if not @is_paused and not glovebox.is_showing {
    @today.drive(if @is_hurrying { milliseconds * hurry } else { milliseconds })
  }
}

pub fn toggle_pause() {
  claim @today == old @today

  @is_paused = not @is_paused
}

pub fn toggle_hurry() {
  claim @today == old @today

  @is_hurrying = not @is_hurrying
}

pub fn call_out(word: Word) { @today.call_out(word) }

pub fn take_hand() { @today.take_hand() }

pub fn change_seats(seating: Seating) { @today.change_seats(seating) }

pub fn drive_on() { @today.leave_pumps() }

// They scramble through a few seatings, and keep the last.
pub action squabble() {
  skip if running

  // However the scramble goes, the child who had the middle has a window.
  claim before Journey.change_seats(_, seating) { seating.middle != (old @today).seating.middle }
  claim before Journey.leave_pumps(_) { Journey.change_seats called }

  before = @today.seating
  @is_squabbling = true
  for _ in 0..4 {
    @today.change_seats(before.after_squabble(Random.below(2) == 0, Random.below(2) == 0))
    await sleep(900ms)
  }

  await until not glovebox.is_showing
  @is_squabbling = false
  @today.leave_pumps()
}

pub fn words_of(child: Child) -> Text? { banter.bubble(@today, child, @is_squabbling) }

pub fn mood_of(child: Child) -> Mood {
  if @is_squabbling { return :furious }
  if banter.has_dropped_off(@today, child) { return :asleep }
  if child.drowsiness(@today.number(), @today.bedtime) >= 3 { return :sleepy }
  if banter.shout(@today, child) is not none { return :shouting }
  if banter.mutter(@today, child) is none { :content } else { :cross }
}
