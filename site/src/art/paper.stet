// The measurements of the sheet. A unit is about a millimetre.
import shading { Vec2, vec2 }
import ../rules/seating { Seat }
import ./geometry { Rect, rect }

// A panel is one band of one stretch.
pub const panel_width: F32 = 150
pub const band_height: F32 = 105
pub const sheet_height: F32 = 3 * band_height

// The title takes up this much, to the left of the first panel.
pub const cover_width: F32 = 200

// Skies and fields run this far into the panels on each side, so that no join shows.
pub const overlap: F32 = 8

// Things stand on the ground line. The paper below the picture is left clear for captions.
pub const ground_line: F32 = 88
pub const picture_top: F32 = 3
pub const picture_bottom: F32 = 92
pub const caption_line: F32 = 99

// All that a panel's strokes can reach, measured from its own corner.
pub const panel_reach: Rect = rect(-overlap, 0, panel_width + 2 * overlap, band_height)

pub fn panel_corner(number: Int, seat: Seat) -> Vec2 {
  vec2(F32(number) * panel_width, F32(Int(seat)) * band_height)
}

// The stretch and the seat that a place on the sheet belongs to.
pub fn panel_at(place: Vec2) -> (Int, Seat) {
  (
    (place.x / panel_width).floor().to_int_clamped(),
    Seat.all[(place.y / band_height).floor().to_int_clamped(0, 2)],
  )
}
