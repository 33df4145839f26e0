// The children's capitals. Nora's slope, Theo's are square, and Pip's are sometimes back to front.
import shading { Vec2, vec2 }
import ../rules/children { Child }
import ./colours { Colour }
import ./geometry { Rect }
import ./hand { Hand }
import ./sketchbook

// In the sketchbook a letter is 6 wide and 10 high, and this includes the gap before the next.
const cell = vec2(8.6, 10)

data Script { slope: F32, unevenness: F32, backward_letters: Str }

table script_of(child: Child) -> Script {
  :nora => Script { slope: 0.2, unevenness: 0.02, backward_letters: "" }
  :theo => Script { slope: 0, unevenness: 0.06, backward_letters: "" }
  :pip  => Script { slope: -0.05, unevenness: 0.11, backward_letters: "nsz" }
}

pub fn width_of(text: Str, height: F32) -> F32 { F32(text.size) * height * cell.x / cell.y }

// Fills the frame with the text, which may have only small letters, digits, colons and spaces.
pub fn write(edit hand: Hand, text: Str, frame: Rect, colour: Colour) {
  (script, height) = (script_of(hand.child), frame.size().y)
  scale = frame.size() / vec2(F32(text.size), 1) / cell
  for i in 0..text.size {
    letter = text[i..i + 1]
    if letter == " " { continue }
    foot =
      hand.near(frame.at((F32(i) + 0.5) / F32(text.size), 1), scale.x * cell.x * script.unevenness)
    facing: F32 = if script.backward_letters.contains(letter) { -1 } else { 1 }
    for part in sketchbook.letter(letter).parts {
      path = part.points.map(
        point => foot + vec2((point.x - 3) * facing - point.y * script.slope, point.y) * scale
      )
      hand.write(colour, path, height)
    }
  }
}
