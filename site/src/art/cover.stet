// What the children did before setting off: a line of the title each, and their own portraits.
import ../rules/children { Child }
import ./colours { Colour }
import ./geometry { Rect, rect }
import ./hand { Hand }
import ./lettering
import ./paper
import ./sketchbook { Mood }
import ./stroke { Stroke, is_material_of }

pub const title_area: Rect = rect(0, 0, paper.cover_width, paper.band_height)
pub const portrait_area: Rect = rect(-8, -90, 96, 96)

const letter_height: F32 = 36
const letter_width: F32 = 23

table title_line(child: Child) -> (Str, List<Colour>) {
  :nora => ("my turn", [:blue, :teal, :purple])
  :pip  => ("by the", [:red, :orange, :green, :purple, :pink])
  :theo => ("window", [:blue, :red, :green, :orange])
}

pub fn title(child: Child) -> List<Stroke> {
  claim before Hand.add(_, _, mark) { is_material_of(child, mark.medium) }

  (text, colours) = title_line(child)
  left = paper.cover_width / 2 - F32(text.size) * letter_width / 2
  var hand = Hand(child, 0)
  for i in 0..text.size {
    frame = rect(left + F32(i) * letter_width, 34, letter_width, letter_height)
    lettering.write(edit hand, text[i..i + 1], frame, colours[i % colours.size])
  }

  finished(hand.strokes)
}

pub fn portrait(child: Child, mood: Mood) -> List<Stroke> {
  claim before Hand.add(_, _, mark) { is_material_of(child, mark.medium) }

  var hand = Hand(child, 2)
  hand.draw(sketchbook.portrait(child, mood))
  finished(hand.strokes)
}

pub fn finished(take strokes: List<Stroke>) -> List<Stroke> {
  stroke.schedule(edit strokes, 0, 0.5)
  strokes
}
