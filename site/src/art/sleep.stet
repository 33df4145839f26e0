// What tiredness does to a picture: the lines wander and fade, and then they stop.
import shading { Vec2, mix, sin, vec2 }
import ../rules/children { Child, drowsy_stretches }
import ./colours { Colour }
import ./hand { drift }
import ./paper
import ./stroke { Medium, Stroke, is_material_of }

const trail_points = 40

// The share of a picture that gets done before the child nods.
table stamina(drowsiness: Int) -> F32 {
  3    => 0.9
  4    => 0.75
  5    => 0.4
  else => 1
}

// The tool that's still in a child's hand as they nod, with its colour and width.
table tool_of(child: Child) -> (Medium, u32, F32) {
  :nora => (:brush, Colour.blue.paint, 4.5)
  :theo => (:felt, Colour.red.pen, 2.2)
  :pip  => (:wax, Colour.purple.crayon, 3.4)
}

// The strokes must have been scheduled.
pub fn tire(edit strokes: List<Stroke>, child: Child, drowsiness: Int) {
  claim if (old strokes).all(stroke => is_material_of(child, stroke.medium)) {
    strokes.all(stroke => is_material_of(child, stroke.medium))
  }

  if drowsiness == 0 { return }
  tiredness = F32(drowsiness) / drowsy_stretches
  for edit stroke in strokes {
    // A glaze has to meet its neighbours.
    if stroke.medium == :glaze { continue }
    stroke.pressure *= 1 - tiredness * 0.22
    for edit point in stroke.points { point += drift(point * 0.06) * (tiredness * 3) }
  }

  if stamina(drowsiness) < 1 { nod_off(edit strokes, child, stamina(drowsiness)) }
}

fn nod_off(edit strokes: List<Stroke>, child: Child, time: F32) {
  strokes.retain(stroke => stroke.start < time)
  last = copy last_made(strokes)

  // No room is left for things that were never begun.
  strokes.retain(stroke => stroke.turn <= last.turn)
  strokes.push(trail_after(last, child, (1 - time) * 190))
}

pub fn last_made(strokes: [Stroke]) -> read Stroke {
  var latest = 0
  for i, stroke in strokes {
    if stroke.end > strokes[latest].end { latest = i }
  }

  strokes[latest]
}

// The hand slides away from its last stroke, ever more lightly, toward the roomier side.
fn trail_after(last: Stroke, child: Child, reach: F32) -> Stroke {
  from = last.points[last.points.size - 1]
  goal = if from.x < paper.panel_width * 0.68 { from.x + reach } else { from.x - reach }
  to = vec2(goal.clamp(0, paper.panel_width), min(from.y + reach, paper.caption_line))
  points = List.filled_by(trail_points, i => droop(from, to, F32(i) / (trail_points - 1)))
  (medium, colour, width) = tool_of(child)
  Stroke {
    medium,
    points,
    colour,
    width,
    pressure: 1.1,
    fade: 0.6,
    turn: last.turn,
    start: last.end,
    end: 1,
  }
}

fn droop(from: Vec2, to: Vec2, t: F32) -> Vec2 {
  sway = sin(t * 16) * (1 - t) * (to.x - from.x).abs() * 0.06
  vec2(mix(from.x, to.x, t), mix(from.y, to.y, t * (0.4 + t * 0.6)) + sway)
}
