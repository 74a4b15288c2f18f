test "the low line is reached from the junction, and nowhere else" {
  branch = Place.on(:low, 37)
  expect Stop.junction.place().neighbor(:down) == branch
  expect Stop.junction.place().neighbor(:east) == Place.on(:high, 37)
  expect branch.neighbor(:west) == Stop.junction.place()
  expect branch.neighbor(:up) == Stop.junction.place()
  expect Stop.mill.place().neighbor(:down) is none and Stop.kiln.place().neighbor(:up) is none
}

test "the track ends at the depot, the summit and the quarry" {
  expect Stop.depot.place().neighbor(:west) is none
  expect each(Stop.summit, Stop.quarry).place().neighbor(:east) is none
}

test "the way from one branch to the other is through the junction" {
  expect Stop.chapel.place().distance(Stop.kiln.place()) == 36
  expect Stop.quarry.place().distance(Stop.mill.place()) == 54
}

test "each section has 17 steps of open track, with an alcove or two" {
  section = each(Section.all)
  places = all_places().filter(place => place.section() == section)
  expect places.size == 17
  expect 1 <= places.count(place => place.is_alcove()) <= 2
}

test "every place is a stop or is in a section" {
  for place in all_places() { expect (place.stop() is none) != (place.section() is none) }
}
