// All that the inspector can find out about the trams. Nothing else that she knows may come from
// the railway's true state.
import ./railway { Railway }
import ./timetable { Progress, Trip, is_out_of_shed }
import ./viaduct { Place }

// A stretch of the viaduct.
pub type Zone = around(Place, radius: Int)

pub fn Zone.holds(self, trip: Trip, progress: Progress) -> Bool {
  place = trip.place_at(progress)
  is_inside = match self {
    :around(center, radius) => center.distance(place) <= radius
  }

  is_inside and is_out_of_shed(progress)
}

// A fact about the trams. Each is named by its position in the timetable.
pub type Clue = tram_at(index: Size, Progress) | tram_outside(index: Size, Zone)

pub spec fn Clue.is_true(self, railway: Railway) -> Bool {
  trams = railway.trams
  match self {
    :tram_at(i, progress) => i < trams.size and trams[i].progress == progress
    :tram_outside(i, zone) => i < trams.size and not zone.holds(trams[i].trip, trams[i].progress)
  }
}

// Returns what she sees, or doesn't see, of each tram through the fog.
pub fn look(railway: Railway, place: Place, visibility: Int) -> List<Clue> {
  claim every clue in result { clue.is_true(railway) }

  view = Zone.around(place, visibility)
  var clues = List<Clue>()
  for i, tram in railway.trams {
    is_seen = view.holds(tram.trip, tram.progress)
    clues.push(if is_seen { :tram_at(i, tram.progress) } else { :tram_outside(i, view) })
  }

  clues
}
