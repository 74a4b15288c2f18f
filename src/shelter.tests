import ./timetable { Heading, Progress, Trip, shift_start }
import ./viaduct { Stop }

// Every tram of the first trip is overdue by this time.
const now = shift_start + 60

fn knowing(heading: Heading, possible: [Progress]) -> Reckoning {
  var known = Reckoning.new([Trip { line: :high, heading, start: shift_start }])
  known.trams[0].possible = possible
  known
}

// Returns the minutes to spare in walking from one step of the high line to another.
fn spare(from: Step, to: Step, known: Reckoning, closure: Closure? = none) -> Size? {
  shelters = survey(Place.on(:high, from), known, now, closure)
  (shelters.first_where(shelter => shelter.way.to == to)
    else panic("there's no such shelter")).spare
}

test "she's shown the shelters as far as the next stops, nearest first" {
  ends = survey(Place.on(:high, 11), Reckoning.new([]), now, none).map(shelter => shelter.way.to)
  expect ends == [12, 6, 18, 0]
}

test "from the junction, there are three ways to go" {
  ends =
    survey(Stop.junction.place(), Reckoning.new([]), now, none).map(shelter => shelter.way.end())
  expect ends.first_items(3) == [Place.on(:high, 28), Place.on(:high, 44), Place.on(:low, 46)]
  expect ends.size == 6
}

test "a tie with a tram isn't safe" {
  // A westbound tram at the mill is four minutes from the alcove at step 6.
  at_mill = knowing(:westbound, [54])
  expect [4, 3, 2].map(from => spare(from, 6, at_mill)) == [1, 0, none]
}

test "she can outrun a tram that's behind her, if it's far enough back" {
  expect spare(25, 28, knowing(:eastbound, [18])) == 0
  expect spare(24, 28, knowing(:eastbound, [18])) is none
}

test "an alcove isn't safe if a tram has passed it and would meet her on the way" {
  expect spare(20, 28, knowing(:westbound, [45])) is none
}

test "a tram that has gone by is no danger" {
  expect spare(20, 28, knowing(:eastbound, [30])) == 180
}

test "the worst of the places where a tram might be is what counts" {
  expect spare(4, 6, knowing(:westbound, [0, 36])) == 7
  expect spare(4, 6, knowing(:westbound, [0, 60, 36])) is none
}

test "she can reach a platform that a tram is standing at, until it's due to leave" {
  var known = knowing(:westbound, [54])
  known.trams[0].held_until = now + 4
  expect [13, 12].map(from => spare(from, 18, known)) == [0, none]
}

test "a closure gives her time against a tram that's outside it, but not one that's in it" {
  closure = Closure { section: :depot_mill, until: now + 10 }
  expect spare(4, 6, knowing(:westbound, [54]), closure) == 11
  expect spare(4, 6, knowing(:westbound, [57]), closure) == 0
}
