// The figure for each thing. The sketchbooks are read as the page is built.
import ../rules/things { Thing }
import ./figure { Figure }

const everyday: Str = embed "figures/everyday.txt"
const misheard: Str = embed "figures/misheard.txt"
const town: Str = embed "figures/town.txt"
const stops: Str = embed "figures/stops.txt"
const farms: Str = embed "figures/farms.txt"
const river: Str = embed "figures/river.txt"
const coast: Str = embed "figures/coast.txt"
const forest: Str = embed "figures/forest.txt"

const figures = figure.parse(
  [everyday, misheard, town, stops, farms, river, coast, forest].join("\n")
) catch bad {
  panic("can't read {bad.text}")
}

pub fn figure_of(thing: Thing) -> Figure? { figures.get(thing.name) }
