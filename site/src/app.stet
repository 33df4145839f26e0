// The page.
import browser
import gpu
import graphics
import shading { Camera2d, vec2 }
import ./art/paper
import ./rules/journey { Journey }
import ./screen/sheet { Sheet }

var screen: HTMLCanvasElement? = none
var has_gpu: Bool? = none

// A browser may take its GPU away, as after a long sleep, and then have none for a while.
task find_gpu {
  loop {
    @has_gpu = await gpu.start()
    if @has_gpu == true {
      await gpu.lost()
      @has_gpu = none
    }

    await sleep(2s)
  }
}

task play {
  run while @has_gpu == true and @screen is some(canvas)

  var journey = Journey(1), sheet = Sheet()
  for _ in 0..3 { journey.drive(8000) }
  var last_frame = await Window.next_frame()
  loop {
    now = await Window.next_frame()
    journey.drive((now - last_frame).to_int_clamped(0, 250))
    last_frame = now
    graphics.resize_to_display(canvas)
    scale = F32(canvas.height) / paper.sheet_height
    sheet.update(journey, List.filled_by(journey.log.size, number => number), scale)
    graphics.Frame.new(canvas).render_to_screen(shading.black, (edit pass) => {
      pass.camera = Camera2d {
        top_left: vec2(0, 0),
        size: vec2(F32(canvas.width), F32(canvas.height)) / scale,
      }

      sheet.draw(edit pass)
    })
  }
}

view Page() {
  <main>
    <canvas
      role="img"
      aria-label="A long painting in three bands"
      on.mount={@screen = element}
    ></canvas>
    if @has_gpu == false { <p>"This page needs WebGPU."</p> }
  </main>
}
