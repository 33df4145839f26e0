// The page.
import widgets/dialog { ConfirmDialog }
import widgets/shortcuts
import widgets/toasts { ToastList }
import widgets/tooltips { Tooltips }
import ./page/address { Address }
import ./page/caption { Caption }
import ./page/controls { Dashboard, Timeline }
import ./page/front_seat { FrontSeat }
import ./page/glovebox { Glovebox }
import ./page/keeping
import ./page/kept_days
import ./page/opening
import ./page/pumps { Pumps }
import ./page/recovery
import ./page/sending { CopyLink }
import ./page/stage { Stage }
import ./page/trip
import ./rules/diary { Diary }
import ./rules/journey { Journey }
import ./rules/talk

// Only the viewer's own controls can put a new word in the front seat's mouth.
claim never uses Journey.call_out except [FrontSeat]

// The car is driven only by frames, so nothing can take it past a call's bubble.
claim never uses Journey.drive except [stage.play]

// It leaves a stop only by that stop's card, and no stretch is begun in any other way. Setting
// off is listed because it stops a squabble.
claim never uses Journey.leave_pumps except [Pumps, trip.set_off]
claim never uses talk.calls except [Journey.new, Journey.resume, Journey.drive, Journey.leave_pumps]

// A diary can hold any stretches and words, so taking one up would get round all of those. That's
// done only for a new day, the address or the glovebox.
claim never uses Journey.resume except [
  opening.open_new_day,
  address.follow,
  recovery.after_a_crash,
  opening.open_from_glovebox,
]

claim never uses address.follow except [Address]
claim never uses recovery.after_a_crash except [Address]
claim never uses opening.open_from_glovebox except [Glovebox]

// Only the address tells a rescue what it chose, and only opening a day changes which one is kept.
claim never uses recovery.note_choice except [Address]
claim never uses keeping.switch_to except [opening.set_off]

// The diary is a new day's, with the late bedtime, or else is just as a link or the storage had it.
claim before Journey.resume(diary) {
  (diary.words.size == 1 and diary.waiting is none and diary.bedtime == :late)
    or (any Diary.from_code(_) returned sent { sent == diary })
    or (any kept_days.find(_) returned kept { kept?.diary == diary })
    or (any kept_days.bookmark(_) returned kept { kept?.diary == diary })
    or (any kept_days.all() returned days { days.any(kept => kept.diary == diary) })
}

// Nor can a control leave a diary of its own making for those to find.
claim never uses kept_days.keep except [keeping.keep]
claim never uses kept_days.move_bookmark except [keeping.keep]
claim never uses Diary.code except [CopyLink]

// A day goes only by way of the glovebox's question, and nothing else writes to the browser's
// storage.
claim never uses kept_days.remove except [glovebox.ask_to_throw_away]
claim never uses Storage.set except [kept_days.keep, kept_days.remove, kept_days.move_bookmark]

// The address has the open day's seed, or else a link's whole day, after a #.
view Page(seed: u32? = none) at "/" {
  var keys = shortcuts.Listener()

  fn take_another_road() {
    opening.open_new_day(u32((Int(trip.today.seed) + 1 + Random.below(9_999)) % 10_000))
  }

  <main
    class={if trip.today.here().stretch.sky == :night { "dark" } else { "light" }}
    on.keydown={
      if @keys.press(event, controls.commands()) is some(chosen) { controls.perform(chosen) }
    }
  >
    <Address seed={seed}/>
    <Dashboard on.another_road={take_another_road()}/>
    <Stage on.another_road={take_another_road()}/>
    <footer>
      <Caption/>
      <FrontSeat/>
      <Timeline/>
    </footer>
    <ConfirmDialog/>
    <ToastList/>
    <Tooltips/>
  </main>
}
