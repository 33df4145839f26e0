// The page.
import widgets/shortcuts
import widgets/tooltips { Tooltips }
import ./page/caption { Caption }
import ./page/controls { Dashboard, Timeline }
import ./page/front_seat { FrontSeat }
import ./page/stage { Stage }

view Page() {
  var keys = shortcuts.Listener()

  <main
    class="light"
    on.keydown={
      if @keys.press(event, controls.commands) is some(chosen) { controls.perform(chosen) }
    }
  >
    <Dashboard/>
    <Stage/>
    <footer>
      <Caption/>
      <FrontSeat/>
      <Timeline/>
    </footer>
    <Tooltips/>
  </main>
}
