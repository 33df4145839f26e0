import ../helpers/art { scenery_of, study }
import ../rules/children { Child }
import ../rules/picture { Source }

// All the scenery that a child draws in two pictures that have no subjects to get in the way.
fn drawn(painter: Child, source: Source, land: Land?, sky: Sky?) -> Set<Thing> {
  pictures =
    [0, 1].map(number => study(painter, number: number, source: source, land: land, sky: sky))
  Set.of(pictures.flat_map(picture => scenery_of(picture).map(item => item.thing)))
}

test "the mountains have firs at a window, and feet in the middle" {
  child = each(Child.all)
  expect drawn(child, :window(0), :mountains, none) == Set.of([Thing.fir])
  expect drawn(child, :hearsay, :mountains, none) == Set.of([Thing.foot])
}

test "the night has a moon and stars at a window, and milk bottles in the middle" {
  child = each(Child.all)
  expect drawn(child, :window(0), none, :night) == Set.of([Thing.moon, :star])
  expect drawn(child, :hearsay, none, :night) == Set.of([Thing.milk_bottle])
}

// The claims only say what may be drawn, so a bare picture would pass them.
test "every land and every sky has some scenery, seen or imagined" {
  (child, source) = (each(Child.all), each(Source.window(0), :hearsay))
  expect Land.all.all(land => drawn(child, source, land, none).size > 0)
  expect Sky.all.all(sky => drawn(child, source, none, sky).size > 0)
}
