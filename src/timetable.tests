const from_quarry = Trip { line: :low, heading: :westbound, start: shift_start + 16 }

test "a trip calls at each stop on its line, eight minutes apart" {
  calls = [0, 18, 36, 54].map(at => (from_quarry.last_stop(at), from_quarry.departure(at)))
  expect calls.map(((stop, time)) => "{stop.title} {clock_time(time)}").join(", ")
    == "Quarry 6:16, Kiln 6:24, Junction 6:32, Mill 6:40"
  expect from_quarry.destination() == :depot and clock_time(from_quarry.due_at(72)) == "6:46"
}

test "a trip passes the shared track and its own branch" {
  expect from_quarry.progress_to(Stop.mill.place()) == 54
  expect from_quarry.progress_to(Stop.kiln.place()) == 18
  expect from_quarry.progress_to(Stop.chapel.place()) is none
}

test "a slow order applies to its own section alone" {
  trip = with_slow_orders(from_quarry, [:junction_kiln, :chapel_summit])
  expect trip.is_slow == [false, true, false, false]
  expect trip.run(0) == 3 and trip.run(18) == 20 and trip.run(36) == 39
}

test "a tram doesn't run past a stop" { expect from_quarry.run(17) == 18 }

test "no two trips are booked into a section at once" (seed: u32, each_way: TripCount) {
  var rng = random.new(seed), booked = Set<(Section?, Int)>()
  trips = plan_trips(edit rng, each_way, [])
  expect trips.size == 2 * each_way
  for trip in trips {
    for progress in 1..last_step by section_length {
      booking = (trip.place_at(progress).section(), Int(trip.departure(progress)))
      expect not booked.has(booking)
      booked.add(booking)
    }
  }
}
