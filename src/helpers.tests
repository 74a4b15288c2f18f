// Small railways and shifts, for the tests of several modules.
import ./railway { Delay, Railway, Tram }
import ./shift { Action, Shift }
import ./timetable { Heading, Trip, shift_start }
import ./viaduct { Place }

// Returns a tram on the high line that's due to start `start` minutes into the shift.
pub fn tram(heading: Heading, start: Int, delays: [Delay; 4] = [0; 4]) -> Tram {
  Tram.new(Trip { line: :high, heading, start: shift_start + start }, delays)
}

pub fn after_minutes(trams: [Tram], minutes: Int) -> Railway {
  var truth = Railway.new(trams)
  for _ in 0..minutes { truth.advance(none) }
  truth
}

pub fn shift_from_depot(trams: [Tram], loose: [Place] = []) -> Shift {
  Shift.new(trams, loose, :depot, 3)
}

pub fn repeat(edit today: Shift, action: Action, times: Int) {
  for _ in 0..times { today.act(action) }
}
