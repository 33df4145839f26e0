// What part of the sheet the viewer is looking at.
import shading { exp, mix }
import ../screen/framing { Framing, first_edge, unrolled }
import ./trip

// The slider has this many steps between breakfast and now.
pub const slider_steps = 500

var aspect: F32 = 2

// The place on the sheet that's held beside the roll, or none to keep up with the car.
var held_edge: F32? = none

// How fast the sheet is sliding after a flick, in units a second.
var speed: F32 = 0

live latest = unrolled(trip.today.distance())
live earliest = min(first_edge(@aspect), @latest)
live edge = (@held_edge else @latest).clamp(@earliest, @latest)

pub live frame = Framing.in_car(@aspect, @edge)
pub live is_following = @held_edge is none

pub live slider = if @edge == @latest {
  slider_steps
} else {
  ((@edge - @earliest) / (@latest - @earliest) * slider_steps).round().to_int_clamped()
}

pub fn resize(aspect_now: F32) { @aspect = aspect_now }

pub fn follow_car() { (@held_edge, @speed) = (none, 0) }

pub fn slide_to(step: Int) {
  follow_car()
  if step < slider_steps { hold(mix(@earliest, @latest, F32(step) / slider_steps)) }
}

// These two measure in widths of the screen, toward the evening.
pub fn scroll(widths: F64) { hold(@edge + F32(widths) * @frame.size.x) }
pub fn fling(widths_a_second: F64) { @speed = F32(widths_a_second) * @frame.size.x }

pub fn glide(seconds: F32) {
  if @speed.abs() < 5 { return }
  hold(@edge + @speed * seconds)
  @speed *= exp(-seconds * 3.5)
}

fn hold(place: F32) {
  reachable = max(place, @earliest)
  @held_edge = if reachable < @latest { reachable } else { none }
}
