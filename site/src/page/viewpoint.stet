// What part of the sheet the viewer is looking at.
import shading { Vec2, exp, mix }
import ../art/paper { panel_width }
import ../rules/seating { Seat }
import ../screen/framing { Framing, first_edge, unrolled }
import ./trip

// The slider has this many steps between breakfast and now.
pub const slider_steps = 500

pub var shows_whole_day = false
var aspect: F32 = 2

// The place on the sheet that's held beside the roll, or none to keep up with the car.
var held_edge: F32? = none

// How fast the sheet is sliding after a flick, in units a second.
var speed: F32 = 0

// This runs from (0, 0) to (1, 1) over the screen.
var pointer: Vec2? = none

live latest = unrolled(trip.today.distance())
live earliest = min(first_edge(@aspect), @latest)
live edge = (@held_edge else @latest).clamp(@earliest, @latest)

pub live frame = if @shows_whole_day {
  Framing.whole_day(@aspect)
} else {
  Framing.in_car(@aspect, @edge)
}

pub live is_following = @held_edge is none and not @shows_whole_day

live pointed_place = if @pointer is some(at) { @frame.on_sheet(at * @frame.size) } else { none }

pub live slider = if @edge == @latest {
  slider_steps
} else {
  ((@edge - @earliest) / (@latest - @earliest) * slider_steps).round().to_int_clamped()
}

pub fn resize(aspect_now: F32) { @aspect = aspect_now }

pub fn follow_car() { (@held_edge, @speed, @shows_whole_day) = (none, 0, false) }

pub fn toggle_whole_day() { @shows_whole_day = not @shows_whole_day }

pub fn point_at(at: Vec2?) { @pointer = at }

// The stretch and the seat of the picture that's pointed at, if it has been begun.
pub fn pointed_picture() -> (Int, Seat)? {
  (number, seat) = paper.panel_at(try @pointed_place)
  if 0 <= number < trip.today.log.size { (number, seat) } else { none }
}

// The keys move the pointer by a picture, down a stretch's bands and then on to the next stretch.
// They start beside the roll, and the paper scrolls to keep their picture in view.
pub fn point_at_next(is_forward: Bool) {
  bands = Seat.all.size
  wanted = if pointed_picture() is some((number, seat)) {
    number * bands + Int(seat) + (if is_forward { 1 } else { -1 })
  } else {
    nearest = (@edge / panel_width - 1).floor().to_int_clamped(0, trip.today.number())
    nearest * bands + (if is_forward { 0 } else { bands - 1 })
  }

  index = wanted.clamp(0, trip.today.log.size * bands - 1)

  // From just inside its left edge, the pointer stays on a moving picture for longest.
  place = paper.panel_corner(index / bands, Seat.all[index % bands]) + 1
  @speed = 0
  hold(F32(index / bands + 2) * panel_width)
  @pointer = (@frame.on_screen(place) else panic("the picture is out of view")) / @frame.size
}

// A tap on the whole day goes to that part of it.
pub fn tap() {
  if not @shows_whole_day { return }
  place = @pointed_place else return
  follow_car()
  hold(place.x + @frame.size.x * 0.4)
}

pub fn slide_to(step: Int) {
  follow_car()
  if step < slider_steps { hold(mix(@earliest, @latest, F32(step) / slider_steps)) }
}

// These two measure in widths of the screen, toward the evening.
pub fn scroll(widths: F64) { hold(@edge + F32(widths) * @frame.size.x) }
pub fn fling(widths_a_second: F64) { @speed = F32(widths_a_second) * @frame.size.x }

pub fn glide(seconds: F32) {
  if @speed.abs() < 5 { return }
  hold(@edge + @speed * seconds)
  @speed *= exp(-seconds * 3.5)
}

fn hold(place: F32) {
  if @shows_whole_day { return }
  reachable = max(place, @earliest)
  @held_edge = if reachable < @latest { reachable } else { none }
}
