// The canvas, and the loop that moves the journey on and draws it.
import browser
import gpu
import graphics
import shading { Vec2, vec2 }
import extra/gestures { Flick, Pointers }
import ../screen/scene { Scene }
import ./arrival { Arrival }
import ./pumps { Pumps }
import ./trip
import ./viewpoint
import ./voices { Voices }

// A hidden tab gets no frames, so the time that one frame can pass is limited.
const longest_frame_ms = 500

var screen: HTMLCanvasElement? = none
pub var has_gpu: Bool? = none

// A browser may take its GPU away, as after a long sleep, and then have none for a while.
task find_gpu {
  loop {
    @has_gpu = await gpu.start()
    if @has_gpu == true {
      await gpu.lost()
      @has_gpu = none
    }

    await sleep(2s)
  }
}

task play {
  run while @has_gpu == true and @screen is some(canvas)
  restart on trip.departures

  var scene = Scene(1)
  var last_frame = (await Window.next_frame()).round()
  loop {
    now = (await Window.next_frame()).round()
    milliseconds = (now - last_frame).to_int_clamped(0, longest_frame_ms)
    last_frame = now
    trip.pass_time(milliseconds)
    show(edit scene, canvas, F32(milliseconds) / 1000)
  }
}

fn show(edit scene: Scene, canvas: HTMLCanvasElement, seconds: F32) {
  graphics.resize_to_display(canvas)
  height = F32(max(canvas.height, 1))
  viewpoint.resize(F32(max(canvas.width, 1)) / height)
  viewpoint.glide(seconds)
  framing = viewpoint.frame
  pixels_per_unit = height / framing.size.y
  if pixels_per_unit != scene.pixels_per_unit { scene = Scene(pixels_per_unit) }
  scene.update(trip.today, framing, child => trip.mood_of(child), seconds)
  scene.draw(canvas, framing, trip.today)
}

pub view Stage(on.another_road) {
  <div class="stage">
    <Canvas/>
    if @has_gpu == false {
      <p class="card notice">"This page needs a browser that has WebGPU."</p>
    }
    if @has_gpu == true and viewpoint.is_following {
      <Voices/>
      if trip.today.is_at_pumps() and not trip.is_squabbling { <Pumps key={trip.departures}/> }
      if trip.today.has_arrived() { <Arrival on.another_road={on.another_road()}/> }
    }
  </div>
}

view Canvas() {
  var pointers = Pointers()
  var flick = Flick()

  fn grab(event: PointerEvent) {
    viewpoint.point_at(place_of(event))
    @pointers.press(event)
    @flick = Flick()
    viewpoint.fling(0)
  }

  fn drag(event: PointerEvent) {
    viewpoint.point_at(place_of(event))
    motion = @pointers.move(event) else return
    @flick.add(motion, event.time_stamp)
    viewpoint.scroll(-motion.dx / event.width)
  }

  fn let_go(event: PointerEvent) {
    if @pointers.lift(event) { viewpoint.tap() }
    (across, _) = @flick.speed(event.time_stamp) else return
    viewpoint.fling(-across * 1000 / event.width)
  }

  fn turn_wheel(event: PointerEvent) {
    event.prevent_default()
    motion = gestures.wheel(event)
    viewpoint.scroll(-(motion.dx + motion.dy) / event.width)
  }

  <canvas
    role="img"
    aria-label="A long painting in three bands, one for each place on the back seat of a car."
    on.mount={@screen = element}
    on.pointerdown={grab(event)}
    on.pointermove={drag(event)}
    on.pointerup={let_go(event)}
    on.pointercancel={@pointers.cancel(event)}
    on.pointerleave={if not event.touch { viewpoint.point_at(none) }}
    on.wheel={turn_wheel(event)}
  ></canvas>
}

fn place_of(event: PointerEvent) -> Vec2 {
  vec2(F32(event.x / event.width), F32(event.y / event.height))
}
