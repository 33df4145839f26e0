// The light of the day. Each part of the sheet keeps the light that it was painted by, so scrolling
// back from the evening finds the morning again.
import shading { Rgb, Vec2, rgb, sin, smoothstep, srgb, white }

const golden = rgb(1, 0.86, 0.66)
const twilight = rgb(0.74, 0.58, 0.66)
const moonlit = rgb(0.27, 0.29, 0.52)

// A lamp adds yellow, and drowns some of the moon's blue.
const sodium = rgb(0.5, 0.27, -0.14)

const day_sky = srgb(0x9fd4f2)
const evening_sky = srgb(0xffa877)
const night_sky = srgb(0x2a3070)

// `distance` is in stretches from home.
pub fn daylight(distance: F32) -> Rgb {
  white
    .mix(golden, smoothstep(31, 36, distance))
    .mix(twilight, smoothstep(36, 40.5, distance))
    .mix(moonlit, darkness(distance))
}

// The light on what's seen through a window. No lamp reaches it, so it fades sooner and further.
pub fn outdoors(distance: F32) -> Rgb {
  daylight(distance) * (1 - smoothstep(34, 42, distance) * 0.55)
}

// The sky stays blue until the stretch on which the children see the sunset.
pub fn sky(distance: F32) -> Rgb {
  day_sky
    .mix(evening_sky, smoothstep(33.8, 34.4, distance))
    .mix(night_sky, smoothstep(36, 41, distance))
}

// After dark, the light of each street lamp sweeps back through the car.
pub fn lamplight(at: Vec2, distance: F32, car_distance: F32) -> Rgb {
  sodium * (
    smoothstep(-0.7, 1.1, sin(at.x * 0.011 + at.y * 0.004 + car_distance * 9)) * darkness(distance)
  )
}

fn darkness(distance: F32) -> F32 { smoothstep(40, 44.5, distance) }

expect daylight(10) == white
expect daylight(36).r > daylight(36).b and daylight(46).r < daylight(46).b
