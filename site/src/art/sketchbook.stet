// The figure for each thing. The sketchbooks are read as the page is built.
import ../rules/children { Child }
import ../rules/things { Thing }
import ./figure { Figure }

const everyday: Str = embed "figures/everyday.txt"
const misheard: Str = embed "figures/misheard.txt"
const town: Str = embed "figures/town.txt"
const farms: Str = embed "figures/farms.txt"
const river: Str = embed "figures/river.txt"
const coast: Str = embed "figures/coast.txt"
const forest: Str = embed "figures/forest.txt"
const mountains: Str = embed "figures/mountains.txt"
const stops: Str = embed "figures/stops.txt"
const scenery: Str = embed "figures/scenery.txt"
const pips_own: Str = embed "figures/pips_own.txt"
const portraits: Str = embed "figures/portraits.txt"
const alphabet: Str = embed "figures/alphabet.txt"

const figures = read_all([
  everyday,
  misheard,
  town,
  farms,
  river,
  coast,
  forest,
  mountains,
  stops,
  scenery,
  pips_own,
  portraits,
])

const letters = read_all([alphabet])

pub type Mood = content | shouting | cross | furious | sleepy | asleep

fn read_all(books: [Str]) -> Map<Text, Figure> {
  figure.parse(books.join("\n")) catch bad { panic("can't read {bad.text}") }
}

pub fn figure_of(thing: Thing, painter: Child) -> Figure {
  if thing == :self_portrait { return portrait(painter, :content) }
  if painter == :pip and has_small_creatures(thing) { return figures["pips_{thing.name}"] }
  figures[thing.name]
}

pub fn is_enormous(thing: Thing, painter: Child) -> Bool {
  painter == :pip and (thing.kind == :animal or has_small_creatures(thing))
}

// Each creature is only a small part of these things' usual figures, so Pip has her own.
fn has_small_creatures(thing: Thing) -> Bool {
  thing is :rooks | :mussels | :shoal | :fishing_king | :horsebox | :fish_in_jelly
}

pub fn portrait(child: Child, mood: Mood) -> Figure {
  Figure { parts: figures[child.name].parts + figures[mood.name].parts }
}

pub fn letter(name: Str) -> Figure { letters[name] }
