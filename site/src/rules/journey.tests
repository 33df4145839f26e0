import ../helpers/days { theo_in_the_middle, whole_day }

test "the car stops for petrol five times, and then arrives" {
  var journey = Journey(1), stops = List<Int>()
  for _ in 0..1000 {
    journey.drive(700)
    if journey.is_at_pumps() { stops.push(journey.number()) }
    journey.leave_pumps()
  }

  expect stops == [7, 15, 23, 31, 39]
  expect journey.has_arrived() and journey.distance() == 48
}

test "the countryside is the same however they sit" (seed: u32, one: Seating, other: Seating) {
  (first, second) = (whole_day(seed, one), whole_day(seed, other))
  expect first.log.map(entry => entry.stretch) == second.log.map(entry => entry.stretch)
}

test "each window's picture is of its own side of the road" (
  seed: u32,
  seating: Seating,
  number: StretchNumber,
) {
  (journey, stretch) = (whole_day(seed, seating), route.stretch_at(seed, number))
  for (seat, outside) in [(Seat.left, stretch.left), (Seat.right, stretch.right)] {
    painted = journey.picture(number, seat) else continue
    expect painted.source == :window(outside.terrain)
    expect painted.land == stretch.land and painted.sky == stretch.sky
    if outside.landmark is some(landmark) {
      expect painted.subjects[0].thing == landmark.word.meant
    }
  }
}

test "the middle child knows nothing that's said later" (seed: u32, seating: Seating) {
  expect whole_day(seed, seating).picture(0, :middle) == Journey(seed).picture(0, :middle)
}

test "a word from the front seat is painted once, on the next stretch" {
  var journey = Journey(1)
  journey.call_out(:ferry)
  journey.drive(stretch_ms)
  journey.drive(stretch_ms)
  has_fairy = List.filled_by(3, number => {
    painted = journey.picture(number, :middle) else panic("Pip is asleep")
    painted.subjects.any(subject => subject.thing == :fairy)
  })

  expect has_fairy == [false, true, false]
}

test "a word that's called at a petrol stop waits for the car to leave, and isn't said again" {
  var journey = Journey(1)
  for _ in 0..8 { journey.drive(stretch_ms) }
  journey.call_out(:ewe)
  journey.drive(stretch_ms)
  expect journey.is_at_pumps() and journey.prompt() == :ewe
  journey.leave_pumps()
  expect journey.prompt() is none
  journey.drive(stretch_ms)
  from_the_front = journey.log.map(entry => entry.calls.count(call => call.speaker == :front_seat))
  expect from_the_front == [0, 0, 0, 0, 0, 0, 0, 0, 1, 0]
}

test "the middle child's land and sky are never out of date" (seed: u32, seating: Seating) {
  journey = whole_day(seed, seating)
  for number, entry in journey.log {
    painted = journey.picture(number, :middle) else continue
    expect painted.land == entry.stretch.land and painted.sky == entry.stretch.sky
  }
}

test "Theo, who spoke of the rain and then lost his window, has to be told of it by someone else" {
  journey = whole_day(1, theo_in_the_middle)
  expect journey.log[6].calls.has(Call { speaker: :child(:theo), phrase: :sky(:rain) })
  expect journey.picture(8, :middle)?.sky is some(:rain)
  said = journey.log[..9].flat_map(entry => entry.calls)
  expect said.any(call => call.phrase == :sky(:rain) and call.speaker != :child(:theo))
}

test "the later bedtime changes nothing before 7:30 pm, and none of the countryside" (
  seed: u32,
  seating: Seating,
) {
  (early, late) = (whole_day(seed, seating, bedtime: :early), whole_day(seed, seating))
  expect early.log.map(entry => entry.stretch) == late.log.map(entry => entry.stretch)
  for number in 0..42 {
    expect early.log[number] == late.log[number]
    expect Seat.all.all(seat => early.picture(number, seat) == late.picture(number, seat))
  }

  theos = seating.seat_of(:theo)
  expect early.picture(42, theos) != late.picture(42, theos)
}
