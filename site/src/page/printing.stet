// The button that saves the day so far as a picture.
import browser
import icons { Icon }
import widgets/toasts
import ../art/printout
import ../screen/printer
import ./stage
import ./trip

fn apologise() {
  toasts.show("This browser couldn't make the picture.", kind: :warning)
}

pub view SavePicture() {
  action save() {
    skip if running

    name = "my-turn-by-the-window-road-{trip.today.seed}.png"
    strips = printout.strips(trip.today)
    png = await printer.png_of(strips) catch _ { return apologise() }
    Files.download(File([png], name, type: "image/png"))
  }

  // Whatever was painted so far goes with the GPU.
  task give_up {
    run while save.running and stage.has_gpu != true

    apologise()
    save.stop()
  }

  <button
    class="small ghost"
    aria-label="Save as a picture"
    aria-busy={save.running}
    data-tip="Save as a picture"
    disabled={stage.has_gpu != true}
    on.click={save()}
  >
    <Icon name={icons.image_down}/>
    <span class="if-room">"Save as a picture"</span>
  </button>
}
