// What goes by outside the car's windows.
import shading { Rgb, Vec2, noise, smoothstep, srgb, vec2, white }
import ../rules/journey { Journey }
import ../rules/words { Land, Sky }
import ./light

const far_hills = srgb(0x8fbba8)
const hedges = srgb(0x5d9a58)

// `distance` is in stretches from home, and `time` is in seconds.
pub data Outlook { land: Land, sky: Sky, distance: F32, time: F32 }

pub fn Outlook.of(journey: Journey, time: F32) -> Outlook {
  stretch = journey.log[journey.number()].stretch
  Outlook { land: stretch.land, sky: stretch.sky, distance: journey.distance(), time }
}

// The glass runs from (5, 6) to (79, 66).
pub fn Outlook.colour_at(self, at: Vec2) -> Rgb {
  hill = 26 + noise(vec2(at.x * 0.03 + @distance * 3, 1)) * 20
  hedge = 46 + noise(vec2(at.x * 0.09 + @distance * 40, 5)) * 12
  light.sky(@distance)
    .mix(white, smoothstep(0, 160, at.y))
    .mix(far_hills, smoothstep(0, 0.6, at.y - hill))
    .mix(hedges, smoothstep(0, 0.6, at.y - hedge))
}
