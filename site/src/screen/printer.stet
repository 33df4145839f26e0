// Paints a printout's strips on bare paper, away from the screen, and makes a PNG of them.
import browser
import graphics as g
import shading { Camera2d }
import ../art/printout { Strip }
import ./framing { Run }
import ./sheet { paper_white }
import ./tile { Tile }

const pixels_across = 3000
const pixels_per_unit: F32 = pixels_across / printout.width

// The GPU has one strip at a time, since a whole day would be too much for a phone's.
pub fn png_of(strips: [Strip]) -> Blob {
  canvas = OffscreenCanvas(pixels_across, strips.sum(pixels_down))
  pen = canvas.get_context("2d", alpha: false) else panic("a new canvas has a 2D context")
  var top = 0
  for strip in strips {
    pixels = await painted(strip).read()
    image = pen.create_image_data(pixels_across, pixels_down(strip))
    image.data.update((edit channels) => {
      for i, pixel in pixels {
        for channel in 0..4 { channels[i * 4 + channel] = u8.wrap(pixel >> (channel * 8)) }
      }
    })

    pen.put_image_data(image, 0, top)
    top += pixels_down(strip)
  }

  await canvas.convert_to_blob(type: "image/png")
}

fn pixels_down(strip: Strip) -> Int {
  (strip.part.size().y * pixels_per_unit).round().to_int_clamped()
}

fn painted(strip: Strip) -> g.Texture {
  var tiles =
    strip.pieces.map(piece => Tile(piece.strokes, piece.area, piece.corner, pixels_per_unit))
  for edit tile in tiles { tile.paint_until(1) }
  g.create_texture_by_drawing(
    pixels_across,
    pixels_down(strip),
    paper_white.opaque(),
    (edit pass) => {
      pass.camera = Camera2d { top_left: strip.part.low, size: strip.part.size() }
      for tile in tiles {
        tile.show(edit pass, Run { part: strip.part, offset: shading.Vec2.zero() })
      }
    },
    format: :rgba8,
    sampler: g.Sampler { repeats: false, mipmaps: false },
  )
}
