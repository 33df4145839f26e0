// Everything that's drawn on the canvas.
import browser
import graphics as g
import shading { Camera2d, Vec2, srgb }
import ../art/sketchbook { Mood }
import ../rules/children { Child }
import ../rules/journey { Journey }
import ./back_seat { BackSeat }
import ./framing { Framing }
import ./light
import ./sheet { Sheet }
import ./tools { Tools }

const footwell = srgb(0x2b2225)

pub type Scene {
  pub readonly pixels_per_unit: F32,
  sheet: Sheet,
  back_seat: BackSeat,
  tools: Tools = Tools(),
}

// A scene's textures are made for one scale, so another scale needs another scene.
pub fn Scene.new(pixels_per_unit: F32) -> Scene {
  Scene { pixels_per_unit, sheet: Sheet(pixels_per_unit), back_seat: BackSeat(pixels_per_unit) }
}

pub fn Scene.update(
  edit self,
  journey: Journey,
  framing: Framing,
  mood_of: fn(Child) -> Mood,
  seconds: F32,
) {
  @sheet.update(journey, framing)
  @tools.follow(@sheet.tools_in_use(journey), seconds)
  @back_seat.update(journey.seating, mood_of, seconds)
}

pub fn Scene.draw(self, canvas: HTMLCanvasElement, framing: Framing, journey: Journey) {
  distance = journey.distance()
  g.Frame.new(canvas).render_to_screen(footwell, (edit pass) => {
    pass.camera = Camera2d { top_left: Vec2.zero(), size: framing.size }
    @sheet.draw(edit pass, framing, distance)
    if framing.car is some(car) {
      @tools.draw(edit pass, framing.runs[0].offset, light.daylight(distance))
      @back_seat.draw(edit pass, car, journey)
    }
  })
}
