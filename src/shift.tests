import ./helpers { repeat, shift_from_depot, tram }
import ./timetable { shift_start }

fn events(today: Shift) -> List<Event> { today.journal.map(entry => entry.event) }

test "a step takes a minute, and a step into the fog takes none" {
  var today = shift_from_depot([])
  expect today.act(:walk(:west)) fails :no_track
  repeat(edit today, :walk(:east), 5)
  expect today.place.step == 5 and today.now() == shift_start + 5
}

test "a tram passes her in an alcove" {
  var today = shift_from_depot([tram(:eastbound, 16)])
  repeat(edit today, :walk(:east), 6)
  repeat(edit today, :wait, 20)
  expect events(today) == [:tram_passed(0)] and today.forced_stops == 0
}

test "on open track she stops a tram, which counts once however long it follows her" {
  var today = shift_from_depot([tram(:eastbound, 16)])
  repeat(edit today, :walk(:east), 8)
  repeat(edit today, :wait, 20)
  expect today.act(:walk(:west)) fails :tram_in_the_way
  repeat(edit today, :walk(:east), 4)
  expect events(today) == [:tram_forced_to_stop(0), :tram_passed(0)] and today.forced_stops == 1
}

test "she can take shelter at the last safe moment, but no later" {
  var today = shift_from_depot([tram(:eastbound, 16)])
  expect today.act(:take_shelter) fails :already_sheltered
  repeat(edit today, :walk(:east), 8)
  repeat(edit today, :wait, 7)

  var dawdled = copy today
  dawdled.act(:wait)
  expect dawdled.act(:take_shelter) fails :no_safe_shelter

  today.act(:take_shelter)
  expect today.place.step == 6 and today.now() == shift_start + 17 and today.forced_stops == 0
}

test "out of sight of the signals, the fog hides a tram until it's close" {
  var today = shift_from_depot([tram(:westbound, 32)])
  repeat(edit today, :walk(:east), 28)
  repeat(edit today, :wait, 21)
  expect today.reckoning.trams[0].certain() is none
  today.act(:wait)
  expect today.reckoning.trams[0].certain() == 42
}

test "if she sees a signal turn red, she knows just where the tram is" {
  var today = shift_from_depot([tram(:westbound, 0)])
  repeat(edit today, :wait, 24)
  expect today.reckoning.trams[0].certain() is none
  today.act(:wait)
  expect today.reckoning.trams[0].certain() == 57
}

test "nothing can be done after ten o'clock" {
  var today = shift_from_depot([])
  repeat(edit today, :wait, 240)
  expect today.is_over()
  expect today.act(:wait) fails :shift_over
}

test "still rails make it safe to go on when a tram is overdue" {
  var today = shift_from_depot([tram(:westbound, 0, [60, 0, 0, 0])])
  repeat(edit today, :walk(:east), 25)
  repeat(edit today, :wait, 10)
  expect not today.shelters()[0].is_safe()
  today.act(:listen)
  expect today.shelters()[0].way.to == 28 and today.shelters()[0].spare == 2
}

test "a call takes two minutes, and news of a delay gives her longer" {
  var today = shift_from_depot([tram(:eastbound, 0, [20, 0, 0, 0])])
  expect not today.shelters()[0].is_safe()
  today.act(:telephone)
  expect today.now() == shift_start + 2 and today.shelters()[0].spare == 13
  today.act(:walk(:east))
  expect today.act(:telephone) fails :no_telephone
}

test "a call in the last minute doesn't run past the end of the shift" {
  var today = shift_from_depot([])
  repeat(edit today, :wait, 239)
  today.act(:telephone)
  expect today.now() == shift_end
}
