import ../helpers/art { study }
import ../rules/children { Child }
import ../rules/things { Thing }

fn frames(painter: Child, number: Int, things: [Thing]) -> List<Rect> {
  subjects = things.map(thing => Subject { thing })
  picture = study(painter, subjects, number: number, source: :hearsay)
  arrange(picture).map(placed => placed.frame)
}

test "Pip's duck towers over a church, and nobody else's does" (child: Child) {
  heights = frames(child, 0, [:church, :duck]).map(frame => frame.size().y)
  expect (heights[1] > heights[0]) == (child == :pip)
}

test "everything stays inside its own panel" (child: Child, first: Thing, second: Thing) {
  panel = rect(0, 0, paper.panel_width, paper.picture_bottom)
  for frame in frames(child, 2, [first, second]) + frames(child, 0, [first]) {
    expect panel.has(frame.low) and panel.has(frame.high)
  }
}

test "every animal that Pip draws as a subject fills its band, whatever it's beside" (
  other: Thing,
) {
  for animal in Thing.all.filter(thing => thing.kind == :animal) {
    expect frames(:pip, 0, [other, animal])[1].size().y > 83
  }
}
