// The shape of the day. The road is cut into stretches, and each child paints one picture of each.
// A run of stretches is a leg, and every leg but the last ends at a petrol station.

pub const leg_count = 6
pub const stretches_per_leg = 8
pub const stretch_count = leg_count * stretches_per_leg

const first_minute = 9 * 60
const minutes_per_stretch = 15

pub type StretchNumber = Int where 0 <= it < stretch_count

pub fn ends_leg(number: StretchNumber) -> Bool { (number + 1) % stretches_per_leg == 0 }

// The time on the dashboard as a stretch begins.
pub fn clock(number: StretchNumber) -> Text {
  minutes = first_minute + number * minutes_per_stretch
  hour = minutes / 60
  half = if hour < 12 { "am" } else { "pm" }
  "{(hour + 11) % 12 + 1}:{(minutes % 60).zero_pad(2)} {half}"
}

expect clock(0) == "9:00 am"
expect clock(13) == "12:15 pm"
expect clock(47) == "8:45 pm"
