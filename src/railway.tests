import ./helpers { late_trams, railway_after, tram }
import ./timetable { TripCount, shift_start }

// Runs the trams until some minutes into the shift, and returns how far each has come.
fn Railway.progress_at(edit self, minutes: Int, obstacle: Place? = none) -> List<Progress> {
  while @now < shift_start + minutes { @advance(obstacle) }
  @trams.map(moved => moved.progress)
}

test "a punctual tram leaves on the minute, and waits for its time at the next stop" {
  trams = [tram(:eastbound, 16)]
  expect [16, 17, 22, 24, 25, 46, 99].map(minutes => Railway.new(trams).progress_at(minutes)[0])
    == [0, 3, 18, 18, 21, 72, 72]
}

test "a late tram makes up two minutes at each stop" {
  trams = [tram(:eastbound, 0, [5, 0, 0, 0])]
  expect [5, 11, 17, 23, 24, 30].map(minutes => Railway.new(trams).progress_at(minutes)[0])
    == [0, 18, 36, 54, 54, 72]
}

test "one delay holds up the tram that's coming the other way" {
  // They should meet at the junction at 6:16, but the first is still on its way until 6:20.
  trams = [tram(:eastbound, 0, [0, 6, 0, 0]), tram(:westbound, 0)]
  expect Railway.new(trams).progress_at(19) == [33, 36]
  expect Railway.new(trams).progress_at(21) == [39, 39]
}

test "of two trams that want a section, the earlier in the timetable gets it" {
  expect Railway.new([tram(:eastbound, 0, [16, 0, 0, 0]), tram(:eastbound, 16)]).progress_at(17)
    == [3, 0]
}

test "a tram stops a step short of the inspector, and goes on when she's clear" {
  var railway = Railway.new([tram(:eastbound, 0)]), seen = List<(Progress, Brakes)>()
  for minute in 0..4 {
    railway.advance(if minute < 3 { Place.on(:high, 5) } else { none })
    seen.push((railway.trams[0].progress, railway.trams[0].brakes))
  }

  expect seen == [(3, :off), (4, :on), (4, :on), (7, :off)]
}

test "a tram isn't stopped by someone on the other branch" {
  expect Railway.new([tram(:eastbound, 0)]).progress_at(30, Place.on(:low, 40)) == [72]
}

test "however late they run, trams never lock each other out" (seed: u32, each_way: TripCount) {
  var rng = random.new(seed)
  trams =
    late_trams(edit rng, each_way, worst: 12).filter(late => late.trip.start < shift_start + 60)
  expect Railway.new(trams).progress_at(240).all(progress => progress == 72)
}

test "trams wait at both ends of a closed section for 30 minutes, and then take their turns" {
  var railway = Railway.new([tram(:eastbound, 0), tram(:westbound, 0)])
  _ = railway.close(:mill_junction)
  expect railway.progress_at(29) == [18, 36] and railway.closure is not none
  expect railway.progress_at(30) == [18, 36] and railway.closure is none
  expect railway.progress_at(31) == [21, 36]
  expect railway.progress_at(37) == [39, 39]
}

test "a tram that's already in a section runs on when it's closed" {
  var railway = railway_after([tram(:eastbound, 0), tram(:eastbound, 0)], 1)
  _ = railway.close(:depot_mill)
  expect railway.progress_at(30) == [72, 0]
}

test "a tram that waits for a closure doesn't brake for her, until the section is reopened" {
  var railway = Railway.new([tram(:eastbound, 0)])
  _ = railway.close(:depot_mill)
  railway.advance(Place.on(:high, 1))
  expect railway.trams[0].brakes == :off
  railway.reopen()
  railway.advance(Place.on(:high, 1))
  expect railway.trams[0].brakes == :on
}
