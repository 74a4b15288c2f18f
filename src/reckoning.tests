import ./railway { Delay }
import ./timetable { Heading, shift_start }
import ./viaduct { Line, Section, Stop }

const eastbound = Trip { line: :high, heading: :eastbound, start: shift_start + 16 }

fn reckoning_after(trips: [Trip], minutes: Int) -> Reckoning {
  var reckoning = Reckoning.new(trips)
  for minute in 0..minutes { reckoning.advance(shift_start + minute, none, none) }
  reckoning
}

fn positions(reckoning: Reckoning, index: Size = 0) -> List<Progress> {
  reckoning.trams[index].possible.sorted()
}

test "a tram can't have left before its time, and may have left at any time since" {
  expect positions(reckoning_after([eastbound], 16)) == [0]
  expect positions(reckoning_after([eastbound], 19)) == [0, 3, 6, 9]
  expect positions(reckoning_after([eastbound], 24)) == [0, 3, 6, 9, 12, 15, 18]
}

test "she rules out what she can see is empty, but not a tram in its shed" {
  var reckoning = reckoning_after([eastbound], 19)
  reckoning.learn([:tram_outside(0, :around(Stop.depot.place(), 6))])
  expect positions(reckoning) == [0, 9]
}

test "a clear signal rules out its section" {
  var reckoning = reckoning_after([eastbound], 24)
  reckoning.learn([:no_tram_in(:section(:depot_mill))])
  expect positions(reckoning) == [0, 18]
}

test "a red signal places a tram, unless it could be either of two" {
  red = [Clue.some_tram_in(:section(:depot_mill))]
  var one_overdue = reckoning_after([eastbound], 19)
  one_overdue.learn(red)
  expect positions(one_overdue) == [3, 6, 9]

  var two_overdue = reckoning_after([eastbound, eastbound], 19)
  two_overdue.learn(red)
  expect positions(two_overdue, each(0, 1)) == [0, 3, 6, 9]
}

test "once she has seen a tram, she can follow it as far as the next stop" {
  var reckoning = reckoning_after([eastbound], 21)
  reckoning.learn([:tram_at(0, 12)])
  for minute in 21..24 { reckoning.advance(shift_start + minute, none, none) }
  expect reckoning.trams[0].certain() == 18
  reckoning.advance(shift_start + 24, none, none)
  expect positions(reckoning) == [18, 21] and reckoning.trams[0].certain() is none
}

test "the earliest arrival follows the timetable until a tram is overdue" {
  mill = Stop.mill.place()
  expect reckoning_after([eastbound], 0).trams[0].earliest_at(mill, shift_start, none)
    == shift_start + 22

  var reckoning = reckoning_after([eastbound], 30)
  reckoning.learn([:tram_outside(0, :around(mill, 12))])

  // The nearest that it can be is 15 steps away.
  expect reckoning.trams[0].earliest_at(mill, shift_start + 30, none) == shift_start + 35
}

test "a tram can't arrive where it has already been, or on the other branch" {
  var reckoning = reckoning_after([eastbound], 21)
  reckoning.learn([:tram_at(0, 12)])
  place = each(Place.on(:high, 11), Stop.kiln.place())
  expect reckoning.trams[0].earliest_at(place, shift_start + 21, none) is none
}

test "a tram with no more delays arrives at exactly the earliest time" (
  line: Line,
  heading: Heading,
  is_slow: [Bool; 4],
  held: Delay,
  target: Progress,
  section: Section,
) {
  trip = Trip { line, heading, start: shift_start, is_slow }
  var truth = Railway.new([Tram.new(trip, [held, 0, 0, 0])])
  if each(false, true) { _ = truth.close(section) }
  earliest = trip.earliest_arrival(0, shift_start, shift_start + held, truth.closure, target)
  while truth.trams[0].progress < target { truth.advance(none) }
  expect truth.now == earliest
}

test "no ghost enters a closed section before it opens" {
  closure = Closure { section: :mill_junction, until: shift_start + 40 }
  var reckoning = Reckoning.new([eastbound])
  for minute in 0..40 { reckoning.advance(shift_start + minute, closure, none) }
  expect positions(reckoning).last() == 18
  reckoning.advance(shift_start + 40, closure, none)
  expect positions(reckoning).last() == 21
}

test "a closure puts off the earliest arrival in its section and beyond, and nowhere else" {
  (section, minutes) =
    each((Section.mill_junction, [22, 41, 52]), (Section.junction_kiln, [22, 25, 38]))

  closure = Closure { section, until: shift_start + 40 }
  known = Reckoning.new([eastbound])
  for i, step in [18, 19, 54] {
    expect known.earliest_at(Place.on(:high, step), shift_start, closure)
      == shift_start + minutes[i]
  }
}
