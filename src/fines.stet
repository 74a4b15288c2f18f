// How NOTES.md counts her fines, for claims.
import ./railway { Railway, is_free_to_go, ran_if_free }
import ./timetable { Heading }
import ./viaduct { Place }

pub spec data Tally {
  earlier_fines: Int,  // up to when she was last in shelter
  stopped: [Heading],  // the directions in which a tram has had to stop for her since then
}

// She pays one fine for each direction, however many of its trams she stops, and for however long.
pub spec fn Tally.fines(self) -> Int { @earlier_fines + count_directions(@stopped) }

pub spec fn count_directions(headings: [Heading]) -> Int {
  east = if headings.has(:eastbound) { 1 } else { 0 }
  west = if headings.has(:westbound) { 1 } else { 0 }
  east + west
}

// Returns the tally after a minute that she spends at `place`.
pub spec fn Tally.after_minute(self, before: Railway, after: Railway, place: Place) -> Tally {
  if place.is_shelter() { return Tally { earlier_fines: @fines(), stopped: [] } }
  stopped_now = range_list(0, before.trams.size)
    .filter(i => has_to_stop(before, after, i, place))
    .map(i => before.trams[i].trip.heading)
  Tally { ..self, stopped: @stopped + stopped_now }
}

// This includes a tram that she keeps from leaving a stop.
spec fn has_to_stop(before: Railway, after: Railway, i: Int, place: Place) -> Bool {
  0 <= i < before.trams.size
    and after.trams.size == before.trams.size
    and is_free_to_go(before.trams, after.trams, i, before.now, before.closure)
    and before.trams[i].would_hit(place)
}

// Whether a minute that she spends at `place` could take the trams from `before` to `after`. In
// shelter, all that matters is that none of them brakes.
pub spec fn has_run_a_minute(before: Railway, after: Railway, place: Place) -> Bool {
  after.trams.size == before.trams.size and every i in 0..after.trams.size {
    after.trams[i].trip == before.trams[i].trip
      and if place.is_shelter() {
        after.trams[i].brakes == :off
      } else {
        ran_if_free(before.trams, after.trams, i, before.now, before.closure, place)
      }
  }
}

// A minute on the open track adds just the directions of the trams that then have their brakes on.
pub proof fn brakes_tell_the_tally(tally: Tally, before: Railway, after: Railway, place: Place) {
  require has_run_a_minute(before, after, place)

  claim every heading: Heading {
    is_braking = any tram in after.trams { tram.brakes == :on and tram.trip.heading == heading }
    tally.after_minute(before, after, place).stopped.has(heading)
      == (is_braking or (tally.stopped.has(heading) and not place.is_shelter()))
  }
}
