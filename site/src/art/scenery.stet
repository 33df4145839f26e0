// The things that are scattered over a picture's sky and land. At a window they're clouds and
// trees. In the middle they're whatever the last remark sounded like.
import shading { Vec2, vec2 }
import ../rules/picture { Picture }
import ../rules/things { Thing }
import ../rules/words { Land, Sky }
import ./enormous
import ./figure { Figure }
import ./geometry { Rect }
import ./hand { Hand }
import ./paper
import ./sketchbook

// Scenery is added after the subjects, and before the background.
const place_in_order = 5
const tries = 12

// The figure is where it was drawn.
pub data Scattered { thing: Thing, figure: Figure }

pub table on_land(land: Land, is_imagined: Bool) -> List<Thing> {
  :town      | false => [:street_lamp, :tree, :tree]
  :farms     | false => [:tree, :haystack, :tree]
  :river     | false => [:reeds, :sail, :reeds]
  :coast     | false => [:sail, :sail]
  :forest    | false => [:tree, :tree, :fir, :tree, :tree]
  :mountains | false => [:fir, :fir, :fir]
  :town      | true  => [:toy_blocks, :toy_blocks, :toy_blocks]
  :farms     | true  => [:patch, :patch, :patch]
  :river     | true  => [:bed, :bed]
  :coast     | true  => [:waving_hand, :waving_hand, :waving_hand]
  :forest    | true  => [:sandcastle, :sandcastle]
  :mountains | true  => [:foot, :foot, :foot]
}

pub table in_sky(sky: Sky, is_imagined: Bool) -> List<Thing> {
  :woolly   | false => [:cloud, :cloud]
  :mackerel | false => [:rooks, :cloud]
  :rain     | false => [:rain_cloud, :rain_cloud, :rain_cloud]
  :rainbow  | false => [:rainbow, :cloud]
  :sunset   | false => [:sun, :rooks]
  :dusk     | false => [:rooks, :star]
  :night    | false => [:moon, :star, :star, :star, :star]
  :woolly   | true  => [:sheep, :sheep]
  :mackerel | true  => [:fish, :fish, :fish]
  :rain     | true  => [:cat, :dog, :cat]
  :rainbow  | true  => [:bow, :bow, :bow, :bow]
  :sunset   | true  => [:flame, :flame, :flame, :flame]
  :dusk     | true  => [:duck, :duck, :duck]
  :night    | true  => [:milk_bottle, :milk_bottle, :milk_bottle, :milk_bottle]
}

// Nothing that the middle child makes of a remark is ever scenery at a window.
claim every picture: Picture {
  every thing: Thing {
    if comes_of_a_remark(thing, picture) {
      (every land: Land { not on_land(land, false).has(thing) })
        and (every sky: Sky { not in_sky(sky, false).has(thing) })
    }
  }
}

table longest_side(thing: Thing) -> F32 {
  :star         => 9
  :moon or :bow or :patch or :milk_bottle or :rooks => 16
  :tree or :fir => 38
  :cloud or :rain_cloud or :street_lamp or :bed or :foot => 30
  :rainbow      => 46
  else          => 22
}

pub fn above(picture: Picture) -> List<Thing> {
  picture.sky.map(sky => in_sky(sky, picture.source == :hearsay)) else []
}

// Each thing goes in a gap, and is left out if the child can't find one. Returns those that
// were drawn, from back to front.
pub fn scatter(edit hand: Hand, picture: Picture, subjects: [Rect]) -> List<Scattered> {
  claim every item in result { belongs_in(item.thing, picture) }

  aloft = above(picture)
  below = picture.land.map(land => on_land(land, picture.source == :hearsay)) else []
  var drawn = List<Scattered>(), taken = subjects.map(frame => frame.grown(-6))
  hand.begin(place_in_order)
  for i, thing in aloft + below {
    if sits_this_one_out(thing, picture) { continue }
    sketch = sketchbook.figure_of(thing, hand.child)
    natural = sketch.bounds().size()
    place = if sketchbook.is_enormous(thing, hand.child) {
      enormous.find_corner(natural, subjects + drawn.map(item => item.figure.bounds()))
    } else {
      find_gap(edit hand, size_of(edit hand, thing, natural), i < aloft.size, taken)
    }

    (frame, is_mirrored) = place else continue
    figure = sketch.fitted(frame, is_mirrored)
    hand.draw(figure)
    taken.push(frame)
    drawn.push(Scattered { thing, figure })
  }

  drawn
}

// The same sky lasts for several pictures, and there's only one of each of these in it. They go in
// every other picture, so that the band doesn't have a row of moons.
fn sits_this_one_out(thing: Thing, picture: Picture) -> Bool {
  thing is :sun | :moon | :rainbow and picture.number % 2 == 1
}

fn size_of(edit hand: Hand, thing: Thing, natural: Vec2) -> Vec2 {
  natural * (longest_side(thing) * hand.between(0.8, 1.1) / max(natural.x, natural.y))
}

// Returns a frame, and whether the thing is mirrored in it.
fn find_gap(edit hand: Hand, size: Vec2, is_in_sky: Bool, taken: [Rect]) -> (Rect, Bool)? {
  for _ in 0..tries {
    x = hand.between(4, paper.panel_width - 4 - size.x)
    y = if is_in_sky { hand.between(5, 22) } else { hand.between(74, 84) - size.y }
    frame = geometry.rect(x, y, size.x, size.y)

    // Its edges may go behind something else, so long as its middle shows.
    middle = Rect { low: frame.at(0.25, 0.2), high: frame.at(0.75, 0.6) }
    if not taken.any(other => other.overlaps(middle)) { return (frame, hand.between(0, 1) < 0.5) }
  }

  none
}

// A window has the real scenery of its own land and sky, and the middle has only what it was told.
pub spec fn belongs_in(thing: Thing, picture: Picture) -> Bool {
  if picture.source == :hearsay { return comes_of_a_remark(thing, picture) }
  (picture.land is some(land) and on_land(land, false).has(thing))
    or (picture.sky is some(sky) and in_sky(sky, false).has(thing))
}

// This is written from the remarks, and apart from the tables that it checks.
spec fn comes_of_a_remark(thing: Thing, picture: Picture) -> Bool {
  match thing {
    :toy_blocks => picture.land == :town    // "Blocks and blocks!"
    :patch => picture.land == :farms        // "It's all patchwork!"
    :bed => picture.land == :river          // "I can see the river bed!"
    :waving_hand => picture.land == :coast  // "Big waves!"
    :sandcastle => picture.land == :forest  // "Beeches everywhere!"
    :foot => picture.land == :mountains     // "Foothills!"
    :sheep => picture.sky == :woolly        // "Woolly clouds!"
    :fish => picture.sky == :mackerel       // "A mackerel sky!"
    :cat | :dog => picture.sky == :rain     // "It's raining cats and dogs!"
    :bow => picture.sky == :rainbow         // "Rainbows!"
    :flame => picture.sky == :sunset        // "The sky's on fire!"
    :duck => picture.sky == :dusk           // "Dusk!"
    :milk_bottle => picture.sky == :night   // "The Milky Way!"
    else => false
  }
}
