// The page.
import widgets/shortcuts
import widgets/tooltips { Tooltips }
import ./page/caption { Caption }
import ./page/controls { Dashboard, Timeline }
import ./page/front_seat { FrontSeat }
import ./page/stage { Stage }
import ./page/trip
import ./page/viewpoint
import ./rules/journey { Journey }

// Only the viewer's own controls can put a word in the front seat's mouth.
claim never uses Journey.call_out except [FrontSeat]

// The car is driven only by frames, so nothing can take it past a call's bubble.
claim never uses Journey.drive except [stage.play]

// The seed is kept in the address, so a road can be shared or driven again.
view Page(edit seed: u32 = 1) at "/" {
  var keys = shortcuts.Listener()

  task set_off {
    restart on @seed

    trip.set_off(@seed)
    viewpoint.follow_car()
  }

  fn take_another_road() { @seed = u32((Int(@seed) + 1 + Random.below(9_999)) % 10_000) }

  <main
    class={if trip.today.log[trip.today.number()].stretch.sky == :night { "dark" } else { "light" }}
    on.keydown={
      if @keys.press(event, controls.commands) is some(chosen) { controls.perform(chosen) }
    }
  >
    <Dashboard on.another_road={take_another_road()}/>
    <Stage on.another_road={take_another_road()}/>
    <footer>
      <Caption/>
      <FrontSeat/>
      <Timeline/>
    </footer>
    <Tooltips/>
  </main>
}
