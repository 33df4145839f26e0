// What tells the three hands apart, besides their materials.
import ../helpers/art { marks_of, study }
import ../rules/picture { Subject }
import ../rules/things { Thing }
import ./figure { Part, Role }
import ./geometry { rect }
import ./layout

const square = rect(10, 10, 40, 40)

fn drawn_square(child: Child, role: Role) -> List<Stroke> {
  var hand = Hand(child, 0)
  hand.draw(Figure { parts: [Part { role, colour: :red, points: square.corners() }] })
  hand.strokes
}

test "Nora picks out the bricks and the tiles, and the others just colour them in" {
  (child, role) = (each(Child.all), each(Role.wall, :roof))
  extra = drawn_square(child, role).size - drawn_square(child, :body).size
  expect if child == :nora { extra > 30 } else { extra == 0 }
}

test "Theo gives a wheel its spokes and its tread, and the others don't" {
  child = each(Child.all)
  extra = drawn_square(child, :wheel).size - drawn_square(child, :body).size
  expect (extra >= 20) == (child == :theo)
}

test "Nora keeps closest to the lines, and Pip strays furthest" {
  strays = Child.all.map(child => {
    points = drawn_square(child, :body).flat_map(mark => mark.points)
    points.count(point => not square.grown(0.3).has(point))
  })

  expect strays[0] < strays[1] < strays[2]
}

test "at a window, a second subject is larger if it's of the kind that the child cares about" {
  thing = each(Thing.barn, :tractor, :cow)
  keenest = Child.all.max_by(child => {
    placed = layout.arrange(study(child, [Subject { thing: :flower }, Subject { thing }]))
    placed[1].frame.size().y.to_int_clamped()
  })

  expect keenest?.interest == thing.kind
}

test "Theo's machines have speed lines behind them, and nothing else does" {
  (child, thing) = (each(Child.all), each(Thing.barn, :tractor, :cow))
  picture = study(child, [Subject { thing }])
  tail = layout.arrange(picture)[0].frame.low.x
  behind = marks_of(picture, 0).count(mark => mark.points.all(point => point.x < tail - 1.5))
  expect behind == (if child == :theo and thing == :tractor { 3 } else { 0 })
}
