// The page.
import router
import widgets/dialog { ConfirmDialog }
import widgets/shortcuts
import widgets/toasts { ToastList }
import widgets/tooltips { Tooltips }
import ./page/caption { Caption }
import ./page/controls { Dashboard, Timeline }
import ./page/front_seat { FrontSeat }
import ./page/glovebox
import ./page/keeping
import ./page/kept_days
import ./page/stage { Stage }
import ./page/trip
import ./rules/journey { Journey }

// Only the viewer's own controls can put a new word in the front seat's mouth.
claim never uses Journey.call_out except [FrontSeat]

// The car is driven only by frames, so nothing can take it past a call's bubble.
claim never uses Journey.drive except [stage.play]

// A day goes only by way of the glovebox's question, and nothing else writes to the browser's
// storage.
claim never uses kept_days.remove except [glovebox.ask_to_throw_away]
claim never uses Storage.set except [kept_days.keep, kept_days.remove, kept_days.move_bookmark]

// The address has the open day's seed, or else a link's whole day, after a #.
view Page(seed: u32? = none) at "/" {
  var keys = shortcuts.Listener()

  task set_off {
    restart on seed, router.fragment()

    keeping.follow_address(seed, router.fragment())
  }

  fn take_another_road() {
    keeping.begin(u32((Int(trip.today.seed) + 1 + Random.below(9_999)) % 10_000))
  }

  <main
    class={if trip.today.log[trip.today.number()].stretch.sky == :night { "dark" } else { "light" }}
    on.keydown={
      if @keys.press(event, controls.commands) is some(chosen) { controls.perform(chosen) }
    }
  >
    <Dashboard on.another_road={take_another_road()}/>
    <Stage on.another_road={take_another_road()}/>
    <footer>
      <Caption/>
      <FrontSeat/>
      <Timeline/>
    </footer>
    <ConfirmDialog/>
    <ToastList/>
    <Tooltips/>
  </main>
}
