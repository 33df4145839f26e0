import ../rules/day { stretch_count }
import ../rules/journey { stretch_ms }
import ../rules/route

type Tenths = Int where 0 <= it < 340

// The places on the glass that a child's head doesn't hide, which are the top and the two sides.
fn in_view() -> List<Vec2> {
  List
    .filled_by(37 * 30, i => vec2(F32(6 + i % 37 * 2), F32(7 + i / 37 * 2)))
    .filter(at => at.y < 20 or at.x < 14 or at.x > 70)
}

fn seen(outlook: Outlook, at: Vec2) -> Rgb { outlook.colour_at(at).to_srgb() }

fn differs(one: Rgb, other: Rgb, by: F32) -> Bool {
  max((one.r - other.r).abs(), max((one.g - other.g).abs(), (one.b - other.b).abs())) > by
}

fn share_that_differs(one: Outlook, other: Outlook, places: [Vec2], by: F32) -> F32 {
  F32(places.count(at => differs(seen(one, at), seen(other, at), by))) / F32(places.size)
}

fn average(outlook: Outlook, places: [Vec2]) -> Rgb {
  var total = shading.black
  for at in places { total += seen(outlook, at) }
  total / F32(places.size)
}

fn by_day(land: Land, sky: Sky, tenths: Tenths) -> Outlook {
  Outlook { land, sky, distance: F32(tenths) / 10, time: F32(tenths) }
}

const day_skies: List<Sky> = [:woolly, :mackerel, :rain, :rainbow]

test "the windows look out on the stretch that the car is on, all day" (seed: u32) {
  var trip = Journey(seed)
  for number in 0..stretch_count {
    (outlook, stretch) = (Outlook.of(trip, 0), route.stretch_at(seed, number))
    expect (outlook.land, outlook.sky) == (stretch.land, stretch.sky)
    trip.drive(stretch_ms)
    expect not trip.is_at_pumps() or Outlook.of(trip, 0).land == stretch.land
    trip.leave_pumps()
  }
}

test "every land looks unlike every other, round a child's head" (tenths: Tenths) {
  sky = day_skies[tenths % 4]
  sides = in_view().filter(at => at.y > 20)
  for i, land in Land.all {
    for other in Land.all[..i] {
      expect share_that_differs(by_day(land, sky, tenths), by_day(other, sky, tenths), sides, 0.1)
        > 0.5
    }
  }
}

test "every weather looks unlike every other, over any land" (land: Land, tenths: Tenths) {
  for i, sky in day_skies {
    for other in day_skies[..i] {
      expect share_that_differs(
        by_day(land, sky, tenths),
        by_day(land, other, tenths),
        in_view(),
        0.1,
      ) > 0.03
    }
  }
}

test "the sky is grey when it rains, and only then" (land: Land, tenths: Tenths) {
  for sky in day_skies {
    top = in_view().filter(at => at.y < 10).map(at => seen(by_day(land, sky, tenths), at))
    greys =
      top.count(colour => not differs(colour, shading.gray(colour.g), 0.08) and colour.g < 0.75)
    expect if sky == :rain { greys > top.size * 2 / 3 } else { greys < top.size / 10 }
  }
}

test "drops fall in the rain even at a stop, and in no other weather" (land: Land, sky: Sky) {
  now = Outlook { land, sky, distance: 8, time: 50 }
  later = Outlook { ..now, time: 50.1 }
  expect (share_that_differs(now, later, in_view(), 0.05) > 0.03) == (sky == :rain)
}

test "sunset, dusk and night each darken the view" (land: Land) {
  times = [(Sky.woolly, 28), (Sky.sunset, 36), (Sky.dusk, 40), (Sky.night, 46)]
  levels = times.map(
    ((sky, at)) => average(Outlook { land, sky, distance: F32(at), time: 0 }, in_view()).g
  )
  expect levels[0] > levels[1] > levels[2] > levels[3] and levels[3] < 0.3
}
