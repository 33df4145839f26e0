// A stroke is one movement of a brush, a pen or a crayon.
import shading { Vec2 }
import ../rules/children { Child }
import ./geometry

// The first three fill an outline, and the rest follow a path. A `reserve` is paper that's kept
// clear of whatever lies behind it. A `glaze` is a wide wash that fades into its neighbours.
pub type Medium = reserve | wash | glaze | brush | pencil | felt | wax

pub fn Medium.fills(self) -> Bool { self is :reserve | :wash | :glaze }

// Anyone may leave the paper bare.
pub fn is_material_of(child: Child, medium: Medium) -> Bool {
  match medium {
    :reserve => true
    :wash | :glaze | :brush | :pencil => child == :nora
    :felt => child == :theo
    :wax => child == :pip
  }
}

// The hands can be told apart by their materials, since no two children share one.
claim every medium: Medium {
  medium == :reserve or Child.all.count(child => is_material_of(child, medium)) == 1
}

// Strokes are listed from back to front, but are made in the order of their `turn`. `start` and
// `end` are fractions of the time that the whole picture takes.
pub data Stroke {
  medium: Medium,
  points: List<Vec2>,
  colour: u32 = 0xffffff,
  width: F32 = 0,
  pressure: F32 = 1,
  // This share of the width and the pressure is lost by the end of the stroke.
  fade: F32 = 0,
  turn: Int = 0,
  start: F32 = 0,
  end: F32 = 0,
}

// Shares out the time between `from` and `to`, so that one stroke is made at a time.
pub fn schedule(edit strokes: List<Stroke>, from: F32, to: F32) {
  claim strokes.size == old strokes.size
  claim every i in 0..strokes.size { strokes[i].medium == (old strokes)[i].medium }

  total = strokes.sum(effort)
  var spent: F32 = 0
  for at in List.filled_by(strokes.size, i => i).sorted_by(i => strokes[i].turn) {
    edit stroke = strokes[at]
    if stroke.medium == :reserve { continue }
    stroke.start = shading.mix(from, to, spent / total)
    spent += effort(stroke)
    stroke.end = shading.mix(from, to, spent / total)
  }
}

// A long stroke is made faster than a short one.
fn effort(stroke: Stroke) -> F32 {
  if stroke.medium == :reserve { 0 } else { 1 + geometry.length(stroke.points).sqrt() }
}
