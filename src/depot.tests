import ./helpers { railway_after, tram }
import ./timetable { shift_start }

// The first is six minutes late leaving the mill, and holds up the second at the junction.
fn statuses_after(minutes: Int) -> List<Status> {
  trams = [
    tram(:eastbound, 0, [0, 6, 0, 0]),
    tram(:westbound, 0),
    tram(:eastbound, 32, [5, 0, 0, 0]),
  ]
  report(railway_after(trams, minutes)).map(told => told.status)
}

test "the depot says what each tram is doing" {
  expect statuses_after(9) == [:held_until(shift_start + 14), :running, :not_due]
  expect statuses_after(16) == [:running, :waiting_for(0), :held_until(shift_start + 37)]
  expect statuses_after(20)[..2] == [:ready_to_leave, :ready_to_leave]
  expect statuses_after(40) == [:finished, :finished, :running]
}

test "a closure is the reason for any tram that it keeps, once that tram's own time has come" {
  var truth = railway_after([tram(:eastbound, 0), tram(:eastbound, 0), tram(:eastbound, 16)], 1)
  _ = truth.close(:depot_mill)
  expect report(truth).map(told => told.status)
    == [:running, :waiting_for_closure, :held_until(shift_start + 16)]

  for _ in 0..29 { truth.advance(none) }
  expect report(truth)[1..].all(told => told.status == :waiting_for_closure)
  truth.advance(none)
  expect report(truth)[1..].all(told => told.status == :ready_to_leave)
}
