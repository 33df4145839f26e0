// Turns a picture into the strokes that make it.
import ../rules/children { Child }
import ../rules/picture { Picture }
import ./backdrop
import ./colours { Colour }
import ./felt_pen
import ./geometry { rect }
import ./hand { Hand }
import ./layout { Placed }
import ./lettering
import ./paper
import ./scenery { Scattered }
import ./sketchbook
import ./sleep
import ./stroke { Stroke, is_material_of }

pub fn strokes_of(picture: Picture) -> List<Stroke> {
  // Each child keeps to their own materials, and never so much as reaches for another's.
  claim before Hand.add(_, _, mark) { is_material_of(picture.painter, mark.medium) }
  claim every mark in result { is_material_of(picture.painter, mark.medium) }

  // No figure comes out of the sketchbook but a subject, or scenery that belongs in this picture.
  claim before sketchbook.figure_of(thing, painter) {
    painter == picture.painter
      and (picture.subjects.any(subject => subject.thing == thing)
        or scenery.belongs_in(thing, picture))
  }

  claim never uses sketchbook.portrait except [sketchbook.figure_of]

  // The only writing is the word that goes with a subject.
  claim before lettering.write(_, text, _, _) {
    any subject in picture.subjects { subject.caption is some(word) and text == word.spelling }
  }

  // The only land and sky are this picture's backdrop.
  claim before backdrop.paint(_, painted) { painted == picture }
  claim never uses Hand.paint_land except [backdrop.paint]
  claim never uses Hand.paint_sky except [backdrop.paint]

  var hand = Hand(picture.painter, picture.number)
  subjects = layout.arrange(picture)
  _ = draw_background(edit hand, picture, subjects)
  draw_subjects(edit hand, subjects)
  write_captions(edit hand, subjects)
  var strokes = hand.strokes

  // The child in the middle has to wait to be told.
  stroke.schedule(edit strokes, if picture.source == :hearsay { 0.1 } else { 0.01 }, 0.98)
  sleep.tire(edit strokes, picture.painter, picture.drowsiness)
  strokes
}

pub fn draw_background(edit hand: Hand, picture: Picture, subjects: [Placed]) -> List<Scattered> {
  backdrop.paint(edit hand, picture)
  scenery.scatter(edit hand, picture, subjects.map(placed => placed.frame))
}

// The most important subject is drawn first, but the tallest goes at the back.
fn draw_subjects(edit hand: Hand, subjects: [Placed]) {
  var ranks = List.filled_by(subjects.size, rank => rank)
  ranks.sort_with((a, b) => subjects[a].frame.size().y > subjects[b].frame.size().y)
  for rank in ranks {
    placed = subjects[rank]
    hand.begin(rank)
    hand.draw(placed.figure)
    if hand.child == :theo and placed.subject.thing.kind == :machine {
      felt_pen.add_speed_lines(edit hand, placed.frame, placed.is_mirrored)
    }
  }
}

// The height and the colour of a child's captions.
table caption_style(child: Child) -> (F32, Colour) {
  :nora => (5, :slate)
  :theo => (6, :black)
  :pip  => (7.5, :purple)
}

// A caption goes under its subject. If there are two, each keeps to its own half of the margin.
fn write_captions(edit hand: Hand, subjects: [Placed]) {
  (height, colour) = caption_style(hand.child)
  share =
    paper.panel_width / F32(max(subjects.count(placed => placed.subject.caption is not none), 1))
  for rank, placed in subjects {
    word = placed.subject.caption else continue
    width = min(lettering.width_of(word.spelling, height), share - 9)
    from = if placed.is_mirrored { paper.panel_width - share } else { 0 }
    x = (placed.frame.centre().x - width / 2).clamp(from + 4, from + share - 4 - width)
    hand.begin(rank)
    lettering.write(
      edit hand,
      word.spelling,
      rect(x, paper.caption_line - height / 2, width, height),
      colour,
    )
  }
}
