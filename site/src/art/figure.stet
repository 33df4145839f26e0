// A figure is a thing's shape as any child has it in mind, before a hand has got to it. Figures are
// written in a small language, which figures/README.md describes.
import math { tau }
import shading { Vec2, direction, vec2 }
import ./colours { Colour }
import ./geometry { Rect, circle, closed, frilled, oval, rect, smoothed, tube }

// A part's role lets each child treat it in their own way. A `line` is a path, and the rest are
// outlines. A `marking` has no edge drawn round it.
pub type Role = body | wall | roof | leaves | fur | marking | window | wheel | eye | line

pub data Part { role: Role, colour: Colour, points: List<Vec2> }

// The parts run from back to front.
pub data Figure { parts: List<Part> }

pub data BadLine { text: Text }

pub fn Figure.bounds(self) -> Rect { Rect.around(@parts.flat_map(part => part.points)) }

pub fn Figure.warped(self, move: fn(Vec2) -> Vec2) -> Figure {
  Figure {
    parts: @parts.map(part => Part { ..part, points: part.points.map(point => move(point)) }),
  }
}

// Stretches the figure to fill a frame. Figures face right unless they're mirrored.
pub fn Figure.fitted(self, frame: Rect, is_mirrored: Bool = false) -> Figure {
  bounds = @bounds()
  @warped(point => {
    share = (point - bounds.low) / bounds.size()
    frame.at(if is_mirrored { 1 - share.x } else { share.x }, share.y)
  })
}

// Changes the colour of the largest part, and of all that match it.
pub fn Figure.recolour(edit self, colour: Colour) {
  main = @parts.max_by(part => (part.size().x * part.size().y).to_int_clamped())?.colour
  for edit part in @parts {
    if part.colour == main { part.colour = colour }
  }
}

pub fn Part.size(self) -> Vec2 { Rect.around(@points).size() }

// Reads a sketchbook, in which each figure's name is followed by its indented shapes.
pub fn parse(text: Str) -> Map<Text, Figure> {
  var figures = Map<Text, Figure>(), name = ""
  for line in text.lines() {
    if line.starts_with(" ") {
      parts = parse_shape(line.trim()) else fail BadLine { text: line }
      figures.get_or_insert(name, Figure { parts: [] }).parts.extend(parts)
    } else {
      name = line
    }
  }

  // It's easier to draw from the ground up, but the paper's y runs down.
  for _, edit figure in figures { figure = figure.warped(point => vec2(point.x, -point.y)) }
  figures
}

fn parse_shape(line: Str) -> List<Part>? {
  words = line.split(' ').list().filter(word => not word.is_empty())
  [shape, colour_name, ..] = words else return none
  colour = try Colour.from_name(colour_name)
  var numbers = List<F32>()
  for word in words[2..] { numbers.push(F32(try word.to_float())) }
  (role, paths) = try trace_shape(shape, numbers)
  paths.map(points => Part { role, colour, points })
}

const bumps: [F32] = [0.8, 0.96, 1, 0.96]
const spikes: [F32] = [0.72, 1]

fn trace_shape(shape: Str, numbers: [F32]) -> (Role, List<List<Vec2>>)? {
  match (shape, numbers) {
    ("box", [x, y, width, height]) => (:body, [rect(x, y, width, height).corners()])
    ("wall", [x, y, width, height]) => (:wall, [rect(x, y, width, height).corners()])
    ("oval", [x, y, across, up]) => (:body, [oval(vec2(x, y), vec2(across, up))])
    ("ring", [x, y, across, up]) => (:line, [closed(oval(vec2(x, y), vec2(across, up)))])
    ("puff", [x, y, across, up]) => (:leaves, [frilled(vec2(x, y), vec2(across, up), 9, bumps)])
    ("burst", [x, y, across, up]) => (:fur, [frilled(vec2(x, y), vec2(across, up), 15, spikes)])
    ("poly", _) => (:body, [try points_of(numbers)])
    ("roof", _) => (:roof, [try points_of(numbers)])
    ("blob", _) => (:body, [smoothed(try points_of(numbers), is_loop: true)])
    ("line", _) => (:line, [try points_of(numbers)])
    ("curve", _) => (:line, [smoothed(try points_of(numbers))])
    ("sticks", _) => (:line, try pairs_of(numbers))
    ("limb", [from, to, ..]) => (:body, [tube(smoothed(try points_of(numbers[2..])), from, to)])
    ("ribbon", [width, ..]) =>
      (:marking, [tube(smoothed(try points_of(numbers[1..])), width, width)])
    ("bars", [width, ..]) => (:body, try bars(numbers[1..], width))
    ("stripes", [width, ..]) => (:marking, try bars(numbers[1..], width))
    ("dots", [radius, ..]) => (:marking, try circles(numbers[1..], radius))
    ("balls", [radius, ..]) => (:body, try circles(numbers[1..], radius))
    ("eyes", [radius, ..]) => (:eye, try circles(numbers[1..], radius))
    ("wheels", [radius, ..]) => (:wheel, try circles(numbers[1..], radius))
    ("windows", [width, height, ..]) => (:window, try boxes(numbers[2..], width, height))
    ("girder", [width, x, y, to_x, to_y]) => (:line, girder(vec2(x, y), vec2(to_x, to_y), width))
    ("rays", [x, y, inner, outer]) => (:line, rays(vec2(x, y), inner, outer))
    else => none
  }
}

fn points_of(numbers: [F32]) -> List<Vec2>? {
  if numbers.is_empty() or numbers.size % 2 != 0 { return none }
  List.filled_by(numbers.size / 2, i => vec2(numbers[2 * i], numbers[2 * i + 1]))
}

fn pairs_of(numbers: [F32]) -> List<List<Vec2>>? {
  ends = try points_of(numbers)
  if ends.size % 2 != 0 { return none }
  List.filled_by(ends.size / 2, i => [ends[2 * i], ends[2 * i + 1]])
}

fn bars(numbers: [F32], width: F32) -> List<List<Vec2>>? {
  (try pairs_of(numbers)).map(ends => tube(ends, width, width))
}

fn circles(numbers: [F32], radius: F32) -> List<List<Vec2>>? {
  (try points_of(numbers)).map(centre => circle(centre, radius))
}

fn boxes(numbers: [F32], width: F32, height: F32) -> List<List<Vec2>>? {
  (try points_of(numbers)).map(corner => rect(corner.x, corner.y, width, height).corners())
}

// Two rails with a zigzag between them.
fn girder(from: Vec2, to: Vec2, width: F32) -> List<List<Vec2>> {
  side = (to - from).normalize_or_zero().perpendicular() * (width / 2)
  var zigzag = geometry.subdivided([from, to], width)
  for i, edit point in zigzag {
    point += if i % 2 == 0 { side } else { -side }
  }

  [[from + side, to + side], [from - side, to - side], zigzag]
}

pub fn rays(centre: Vec2, inner: F32, outer: F32, count: Size = 10) -> List<List<Vec2>> {
  List.filled_by(count, i => {
    outward = direction(F32(i) / F32(count) * tau)
    [centre + outward * inner, centre + outward * outer]
  })
}
