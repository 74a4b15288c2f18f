// What the inspector can see and hear of the trams, and the clues that it gives her.
import ./railway { Railway }
import ./timetable { Minute, Progress, Trip, is_out_of_shed }
import ./viaduct { Place, Section, Stop, junction_step, section_length }

pub type Side = west | east

// A stretch of the viaduct.
pub type Zone = around(Place, radius: Int) | section(Section) | beside(Place, Side, reach: Int)

pub fn Zone.holds(self, trip: Trip, progress: Progress) -> Bool {
  place = trip.place_at(progress)
  is_inside = match self {
    :around(center, radius) => center.distance(place) <= radius
    :section(section) => place.section() == section
    :beside(center, side, reach) =>
      side_of(place, center) == side and center.distance(place) <= reach
  }

  is_inside and is_out_of_shed(progress)
}

// From one branch, the other lies to the west, by way of the junction.
fn side_of(place: Place, center: Place) -> Side {
  is_on_her_line = center.step <= junction_step or place.line == center.line
  if is_on_her_line and place.step > center.step { :east } else { :west }
}

// A fact about the trams. Each is named by its position in the timetable.
pub type Clue =
  | tram_at(index: Size, Progress)
  | tram_outside(index: Size, Zone)
  | tram_held(index: Size, until: Minute)
  | no_tram_in(Zone)
  | some_tram_in(Zone)

pub spec fn Clue.is_true(self, railway: Railway) -> Bool {
  trams = railway.trams
  match self {
    :tram_at(i, progress) => i < trams.size and trams[i].progress == progress
    :tram_outside(i, zone) => i < trams.size and not zone.holds(trams[i].trip, trams[i].progress)
    :tram_held(i, until) => i < trams.size and trams[i].held_until == until
    :no_tram_in(zone) => every tram in trams { not zone.holds(tram.trip, tram.progress) }
    :some_tram_in(zone) => any tram in trams { zone.holds(tram.trip, tram.progress) }
  }
}

// Returns what she sees, or doesn't see, of each tram through the fog.
pub fn look(railway: Railway, place: Place, visibility: Int) -> List<Clue> {
  claim every clue in result { clue.is_true(railway) }

  view = Zone.around(place, visibility)
  var clues = List<Clue>()
  for i, tram in railway.trams {
    is_seen = view.holds(tram.trip, tram.progress)
    clues.push(if is_seen { :tram_at(i, tram.progress) } else { :tram_outside(i, view) })
  }

  clues
}

// A signal's lamp shows through the fog for this many steps beyond what she can see.
const lamp_reach = 3

pub type Aspect = clear | occupied

pub data Signal { post: Place, section: Section, aspect: Aspect }

spec fn is_next_to_stop(place: Place) -> Bool {
  place.step % section_length == 1 or place.step % section_length == section_length - 1
}

// Each section has a signal just inside each of its ends.
pub fn signal_posts(section: Section) -> [Place; 2] {
  claim every post: Place {
    (post == result[0] or post == result[1])
      == (post.section() == section and is_next_to_stop(post))
  }

  line = section.east.line
  [Place.on(line, section.west.step + 1), Place.on(line, section.east.step - 1)]
}

pub spec fn Signal.is_true(self, railway: Railway) -> Bool {
  has_tram = any tram in railway.trams { tram.section() == @section }
  @post.section() == @section and (@aspect == :occupied) == has_tram
}

pub spec fn is_lamp_in_sight(post: Place, place: Place, visibility: Int) -> Bool {
  is_next_to_stop(post) and place.distance(post) <= visibility + lamp_reach
}

// Returns the signals whose lamps she can see.
pub fn read_signals(railway: Railway, place: Place, visibility: Int) -> List<Signal> {
  claim every signal in result { signal.is_true(railway) }
  claim every signal in result { is_lamp_in_sight(signal.post, place, visibility) }
  claim every post: Place {
    if is_lamp_in_sight(post, place, visibility) {
      any signal in result { signal.post == post }
    }
  }

  var signals = List<Signal>()
  for done, section in Section.all {
    invariant every post: Place {
      if is_lamp_in_sight(post, place, visibility)
          and post.section() is some(its)
          and Int(its) < done {
        any signal in signals { signal.post == post }
      }
    }

    aspect: Aspect = if railway.occupant(section) is none { :clear } else { :occupied }
    for post in signal_posts(section) {
      if place.distance(post) <= visibility + lamp_reach {
        signals.push(Signal { post, section, aspect })
      }
    }
  }

  signals
}

pub fn Signal.clue(self) -> Clue {
  claim every railway: Railway {
    if @is_true(railway) { result.is_true(railway) }
  }

  match @aspect {
    :clear => :no_tram_in(:section(@section))
    :occupied => :some_tram_in(:section(@section))
  }
}

// How the rails sound when the nearest tram is this many steps away.
pub table Loudness | nearest: Int | farthest: Int {
  ringing          | 0            | 6
  humming          | 7            | 12
  whispering       | 13           | 18
}

pub const earshot = Loudness.whispering.farthest

pub data Sound { side: Side, loudness: Loudness? }

// Returns what she hears in the rails on one side.
pub fn listen(railway: Railway, place: Place, side: Side) -> Sound {
  claim every clue in result.clues(place) { clue.is_true(railway) }

  for loudness in Loudness.all {
    zone = Zone.beside(place, side, loudness.farthest)
    if railway.trams.any(tram => zone.holds(tram.trip, tram.progress)) {
      return Sound { side, loudness }
    }
  }

  Sound { side, loudness: none }
}

// Returns the stop whose shed is close enough to hide a tram that she'd otherwise hear.
pub fn shed_in_earshot(place: Place) -> Stop? {
  // No tram can be silent within 18 steps of her, except in this shed.
  claim every trip: Trip {
    every progress: Progress {
      if not is_out_of_shed(progress) and place.distance(trip.place_at(progress)) <= 18 {
        result is some(shed) and shed.place() == trip.place_at(progress)
      }
    }
  }

  [Stop.depot, Stop.summit, Stop.quarry].first_where(end => place.distance(end.place()) <= earshot)
}

pub fn Sound.clues(self, place: Place) -> List<Clue> {
  loudness = @loudness else return [:no_tram_in(:beside(place, @side, earshot))]
  [
    :no_tram_in(:beside(place, @side, loudness.nearest - 1)),
    :some_tram_in(:beside(place, @side, loudness.farthest)),
  ]
}
