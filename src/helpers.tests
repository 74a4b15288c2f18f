// Small railways and shifts, for the tests of several modules.
import random { Rng }
import ./railway { Delay, Railway, Tram }
import ./shift { Action, Shift }
import ./timetable { Heading, Trip, TripCount, plan_trips, shift_start }
import ./viaduct { Place, Section }

// Returns a tram on the high line that's due to start `start` minutes into the shift.
pub fn tram(heading: Heading, start: Int, delays: [Delay; 4] = [0; 4]) -> Tram {
  Tram.new(Trip { line: :high, heading, start: shift_start + start }, delays)
}

// Returns a day's trams, which are delayed by up to `worst` minutes at a stop.
pub fn late_trams(
  edit rng: Rng,
  each_way: TripCount,
  worst: Delay,
  slow_sections: [Section] = [],
) -> List<Tram> {
  plan_trips(edit rng, each_way, slow_sections)
    .map(trip => Tram.running_late(trip, worst, edit rng))
}

pub fn railway_after(trams: [Tram], minutes: Int) -> Railway {
  var truth = Railway.new(trams)
  for _ in 0..minutes { truth.advance(none) }
  truth
}

pub fn shift_from_depot(trams: [Tram], loose: [Place] = []) -> Shift {
  Shift.new(trams, loose, :depot, 3)
}

pub fn repeat(edit today: Shift, action: Action, times: Int) {
  for _ in 0..times { today.act(action) }
}
