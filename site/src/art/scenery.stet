// The small things that are scattered over a picture's sky and land. At a window they're clouds and
// trees. In the middle they're whatever the last remark sounded like.
import shading { Vec2, vec2 }
import ../rules/picture { Picture }
import ../rules/things { Thing }
import ../rules/words { Land, Sky }
import ./figure { Figure }
import ./geometry { Rect }
import ./hand { Hand }
import ./paper
import ./sketchbook

// Scenery is added after the subjects, and before the background.
const place_in_order = 5
const tries = 12

// The figure is where it was drawn.
pub data Scattered { thing: Thing, figure: Figure }

pub table on_land(land: Land, is_imagined: Bool) -> List<Thing> {
  :town      | false => [:street_lamp, :tree, :tree]
  :farms     | false => [:tree, :haystack, :tree]
  :river     | false => [:reeds, :sail, :reeds]
  :coast     | false => [:sail, :sail]
  :forest    | false => [:tree, :tree, :fir, :tree, :tree]
  :mountains | false => [:fir, :fir, :fir]
  :town      | true  => [:toy_blocks, :toy_blocks, :toy_blocks]
  :farms     | true  => [:patch, :patch, :patch]
  :river     | true  => [:bed, :bed]
  :coast     | true  => [:waving_hand, :waving_hand, :waving_hand]
  :forest    | true  => [:sandcastle, :sandcastle]
  :mountains | true  => [:foot, :foot, :foot]
}

pub table in_sky(sky: Sky, is_imagined: Bool) -> List<Thing> {
  :woolly   | false => [:cloud, :cloud]
  :mackerel | false => [:rooks, :cloud]
  :rain     | false => [:rain_cloud, :rain_cloud, :rain_cloud]
  :rainbow  | false => [:rainbow, :cloud]
  :sunset   | false => [:sun, :rooks]
  :dusk     | false => [:rooks, :star]
  :night    | false => [:moon, :star, :star, :star, :star]
  :woolly   | true  => [:sheep, :sheep]
  :mackerel | true  => [:fish, :fish, :fish]
  :rain     | true  => [:cat, :dog, :cat]
  :rainbow  | true  => [:bow, :bow, :bow, :bow]
  :sunset   | true  => [:flame, :flame, :flame, :flame]
  :dusk     | true  => [:duck, :duck, :duck]
  :night    | true  => [:milk_bottle, :milk_bottle, :milk_bottle, :milk_bottle]
}

table longest_side(thing: Thing) -> F32 {
  :star         => 9
  :moon or :bow or :patch or :milk_bottle or :rooks => 16
  :tree or :fir => 38
  :cloud or :rain_cloud or :street_lamp or :bed or :foot => 30
  :rainbow      => 46
  else          => 22
}

// Each thing goes in a gap, and is left out if the child can't find one. Returns those that
// were drawn, from back to front.
pub fn scatter(edit hand: Hand, picture: Picture, take taken: List<Rect>) -> List<Scattered> {
  is_imagined = picture.source == :hearsay
  above = picture.sky.map(sky => in_sky(sky, is_imagined)) else []
  below = picture.land.map(land => on_land(land, is_imagined)) else []
  var drawn = List<Scattered>()
  hand.begin(place_in_order)
  for i, thing in above + below {
    if thing is :sun | :moon | :rainbow and picture.number % 2 == 1 { continue }
    sketch = sketchbook.figure_of(thing, hand.child)
    size = size_of(edit hand, thing, sketch.bounds().size())
    frame = find_gap(edit hand, size, i < above.size, taken) else continue
    figure = sketch.fitted(frame, is_mirrored: hand.between(0, 1) < 0.5)
    hand.draw(figure)
    taken.push(frame)
    drawn.push(Scattered { thing, figure })
  }

  drawn
}

fn size_of(edit hand: Hand, thing: Thing, natural: Vec2) -> Vec2 {
  fondness: F32 = if hand.child == :pip and thing.kind == :animal { 1.5 } else { 1 }
  natural * (longest_side(thing) * fondness * hand.between(0.8, 1.1) / max(natural.x, natural.y))
}

fn find_gap(edit hand: Hand, size: Vec2, is_in_sky: Bool, taken: [Rect]) -> Rect? {
  for _ in 0..tries {
    x = hand.between(4, paper.panel_width - 4 - size.x)
    y = if is_in_sky { hand.between(5, 22) } else { hand.between(74, 84) - size.y }
    frame = geometry.rect(x, y, size.x, size.y)

    // Its edges may go behind something else, so long as its middle shows.
    middle = Rect { low: frame.at(0.25, 0.2), high: frame.at(0.75, 0.6) }
    if not taken.any(other => other.overlaps(middle)) { return frame }
  }

  none
}
