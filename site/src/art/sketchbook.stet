// The figure for each thing. The sketchbooks are read as the page is built.
import ../rules/children { Child }
import ../rules/things { Thing }
import ./figure { Figure }

const everyday: Str = embed "figures/everyday.txt"
const misheard: Str = embed "figures/misheard.txt"
const town: Str = embed "figures/town.txt"
const farms: Str = embed "figures/farms.txt"
const river: Str = embed "figures/river.txt"
const coast: Str = embed "figures/coast.txt"
const forest: Str = embed "figures/forest.txt"
const mountains: Str = embed "figures/mountains.txt"
const stops: Str = embed "figures/stops.txt"
const scenery: Str = embed "figures/scenery.txt"
const portraits: Str = embed "figures/portraits.txt"
const alphabet: Str = embed "figures/alphabet.txt"

const figures = read_all([
  everyday,
  misheard,
  town,
  farms,
  river,
  coast,
  forest,
  mountains,
  stops,
  scenery,
  portraits,
])

const letters = read_all([alphabet])

pub type Mood = content | shouting | cross | furious | sleepy | asleep

fn read_all(books: [Str]) -> Map<Text, Figure> {
  figure.parse(books.join("\n")) catch bad { panic("can't read {bad.text}") }
}

pub fn figure_of(thing: Thing, painter: Child) -> Figure {
  if thing == :self_portrait { portrait(painter, :content) } else { figures[thing.name] }
}

pub fn portrait(child: Child, mood: Mood) -> Figure {
  Figure { parts: figures[child.name].parts + figures[mood.name].parts }
}

pub fn letter(name: Str) -> Figure { letters[name] }
