import ./timetable { shift_start }
import ./viaduct { Stop }

const eastbound = Trip { line: :high, heading: :eastbound, start: shift_start + 16 }

fn after_minutes(trips: [Trip], minutes: Int) -> Reckoning {
  var reckoning = Reckoning.new(trips)
  for minute in 0..minutes { reckoning.advance(shift_start + minute, none) }
  reckoning
}

fn positions(reckoning: Reckoning, index: Size = 0) -> List<Progress> {
  reckoning.trams[index].possible.sorted()
}

test "a tram can't have left before its time, and may have left at any time since" {
  expect positions(after_minutes([eastbound], 16)) == [0]
  expect positions(after_minutes([eastbound], 19)) == [0, 3, 6, 9]
  expect positions(after_minutes([eastbound], 24)) == [0, 3, 6, 9, 12, 15, 18]
}

test "she rules out what she can see is empty, but not a tram in its shed" {
  var reckoning = after_minutes([eastbound], 19)
  reckoning.learn([:tram_outside(0, :around(Stop.depot.place(), 6))])
  expect positions(reckoning) == [0, 9]
}

test "once she has seen a tram, she can follow it as far as the next stop" {
  var reckoning = after_minutes([eastbound], 21)
  reckoning.learn([:tram_at(0, 12)])
  for minute in 21..24 { reckoning.advance(shift_start + minute, none) }
  expect reckoning.trams[0].certain() == 18
  reckoning.advance(shift_start + 24, none)
  expect positions(reckoning) == [18, 21] and reckoning.trams[0].certain() is none
}
