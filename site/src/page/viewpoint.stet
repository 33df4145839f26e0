// What part of the sheet the viewer is looking at.
import ../screen/framing { Framing, unrolled }
import ./trip

var aspect: F32 = 2

pub live frame = Framing.in_car(@aspect, unrolled(trip.today.distance()))

pub fn resize(aspect_now: F32) { @aspect = aspect_now }
