// The state of the interface.
import random
import ./masonry
import ./railway { Tram }
import ./shift { Action, Refusal, Shift }
import ./timetable

pub data App {
  shift: Shift,
  refusal: Refusal? = none,  // why the last action couldn't be done
}

pub fn App.new(seed: u32) -> App {
  var rng = random.new(seed)
  trams = timetable.plan_trips(edit rng, 6, []).map(trip => Tram.running_late(trip, 8, edit rng))
  App { shift: Shift.new(trams, rng.sample(masonry.all_stones(), 6), :depot, 4) }
}

pub fn App.act(edit self, action: Action) {
  @refusal = none
  @shift.act(action) catch refusal { @refusal = refusal }
}
