// How NOTES.md counts her fines, for claims.
import ./railway { Railway, is_free_to_go }
import ./timetable { Heading }
import ./viaduct { Place }

pub spec data Tally {
  earlier_fines: Int,  // up to when she was last in shelter
  stopped: [Heading],  // the directions in which a tram has had to stop for her since then
}

// She pays one fine for each direction, however many of its trams she stops, and for however long.
pub spec fn Tally.fines(self) -> Int {
  east = if @stopped.has(:eastbound) { 1 } else { 0 }
  west = if @stopped.has(:westbound) { 1 } else { 0 }
  @earlier_fines + east + west
}

// Returns the tally after a minute that she spends at `place`.
pub spec fn Tally.after_minute(self, before: Railway, after: Railway, place: Place) -> Tally {
  if place.is_shelter() { return Tally { earlier_fines: @fines(), stopped: [] } }
  stopped_now = range_list(0, before.trams.size)
    .filter(i => has_to_stop(before, after, i, place))
    .map(i => before.trams[i].trip.heading)
  Tally { ..self, stopped: @stopped + stopped_now }
}

// This includes a tram that she keeps from leaving a stop.
spec fn has_to_stop(before: Railway, after: Railway, i: Int, place: Place) -> Bool {
  0 <= i < before.trams.size
    and after.trams.size == before.trams.size
    and is_free_to_go(before.trams, after.trams, i, before.now)
    and before.trams[i].would_hit(place)
}
