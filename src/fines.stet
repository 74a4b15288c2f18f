// How NOTES.md counts her fines, for claims. The game only counts the times that a tram's brakes go
// on, and the lemmas here show that this comes to the same thing.
import ./railway { Railway, Tram, are_legal_moves, is_free_to_go, ran_if_free }
import ./timetable { is_at_stop }
import ./viaduct { Place }

pub spec data Tally {
  stopped: [Int],  // the trams that have had to stop for her since she was last in shelter
  fines: Int,
}

// Returns the tally after a minute that she spends at `place`. Each tram that has to stop is one
// fine, however long it then follows her, until she has been in shelter.
pub spec fn Tally.after_minute(self, before: Railway, after: Railway, place: Place) -> Tally {
  require after.trams.size == before.trams.size

  if place.is_shelter() { return Tally { stopped: [], fines: @fines } }
  newly_stopped = range_list(0, after.trams.size)
    .filter(i => has_to_stop(before, after, i, place) and not @stopped.has(i))
  Tally { stopped: @stopped + newly_stopped, fines: @fines + newly_stopped.size }
}

// This includes a tram that she keeps from leaving a stop.
spec fn has_to_stop(before: Railway, after: Railway, i: Int, place: Place) -> Bool {
  0 <= i < before.trams.size
    and after.trams.size == before.trams.size
    and is_free_to_go(before.trams, after.trams, i, before.now)
    and before.trams[i].would_hit(place)
}

// Whether the trams that she has stopped are all still held up, and no other has its brakes on.
pub spec fn Tally.matches(self, truth: Railway, place: Place) -> Bool {
  opaque

  every i in 0..truth.trams.size {
    if @stopped.has(i) {
      is_held_up(truth.trams[i], truth, place)
    } else {
      truth.trams[i].brakes == :off
    }
  }
}

// A tram that she has stopped stays at her heels with its brakes on. The exception is one that she
// kept at a stop, whose brakes come off if another takes the section. But that other can't get past
// her either, so the first can't brake again until she has been in shelter.
spec fn is_held_up(tram: Tram, truth: Railway, place: Place) -> Bool {
  opaque

  is_at_her_heels = tram.trip.progress_to(place) == tram.progress + 1
    and tram.trip.is_time_to_go(tram.progress, tram.held_until, truth.now)
  is_shut_out = is_at_stop(tram.progress)
    and any other in truth.trams { other.section() == place.section() }
  not place.is_shelter()
    and is_facing(tram, place)
    and every other in truth.trams {
      if other.section() == place.section() { is_facing(other, place) }
    }
    and if tram.brakes == :off { is_shut_out } else { is_at_her_heels }
}

// Whether a place is between a tram and its next stop.
spec fn is_facing(tram: Tram, place: Place) -> Bool {
  tram.trip.progress_to(place) is some(there)
    and tram.progress < there < timetable.next_stop(tram.progress)
}

// Whether she can get from one place to the other in a minute, without walking into a tram.
pub spec fn is_fair_step(from: Place, to: Place, truth: Railway) -> Bool {
  from.distance(to) <= 1 and (to.is_shelter() or every tram in truth.trams { tram.place() != to })
}

spec fn is_next_minute(before: Railway, after: Railway, obstacle: Place?) -> Bool {
  after.now == before.now + 1
    and are_legal_moves(before.trams, after.trams, before.now, obstacle)
    and every i in 0..after.trams.size {
      ran_if_free(before.trams, after.trams, i, before.now, obstacle)
    }
}

// In any minute, the trams whose brakes go on are just those that the tally fines her for.
pub proof fn brakes_count_fines(
  tally: Tally,
  before: Railway,
  after: Railway,
  from: Place,
  to: Place,
) {
  require tally.matches(before, from), is_fair_step(from, to, before)
  require is_next_minute(before, after, if to.is_shelter() { none } else { to })

  spec next = tally.after_minute(before, after, to)
  claim next.matches(after, to)
  claim next.fines == tally.fines + after.trams.count(tram => tram.brakes == :just_applied)

  if not to.is_shelter() {
    prove every i in 0..after.trams.size {
      if tally.stopped.has(i) {
        is_held_up(after.trams[i], after, to) and after.trams[i].brakes != :just_applied
      }
    } by {
      stays_held_up(before, after, i, from, to)
    }

    prove every i in 0..after.trams.size {
      if has_to_stop(before, after, i, to) { is_held_up(after.trams[i], after, to) }
    } by {
      is_held_up_once_stopped(before, after, i, to)
    }

    prove every i in 0..after.trams.size {
      (after.trams[i].brakes == :just_applied)
        == (has_to_stop(before, after, i, to) and not tally.stopped.has(i))
    }
  }
}

proof fn is_held_up_once_stopped(before: Railway, after: Railway, i: Int, place: Place) {
  require is_next_minute(before, after, place), not place.is_shelter()
  require has_to_stop(before, after, i, place)

  claim is_held_up(after.trams[i], after, place)

  none_gets_past(before, after, place)
}

proof fn stays_held_up(before: Railway, after: Railway, i: Int, from: Place, to: Place) {
  require is_next_minute(before, after, to), is_fair_step(from, to, before), not to.is_shelter()
  require 0 <= i < before.trams.size, is_held_up(before.trams[i], before, from)

  claim is_held_up(after.trams[i], after, to) and after.trams[i].brakes != :just_applied

  prove from.section() == to.section()
  prove every other in before.trams {
    if is_facing(other, from) { is_facing(other, to) }
  }

  none_gets_past(before, after, to)
}

proof fn none_gets_past(before: Railway, after: Railway, place: Place) {
  require is_next_minute(before, after, place), not place.is_shelter()
  require every other in before.trams {
    if other.section() == place.section() { is_facing(other, place) }
  }

  claim every other in after.trams {
    if other.section() == place.section() { is_facing(other, place) }
  }

  claim every i in 0..after.trams.size {
    if before.trams[i].section() == place.section() { after.trams[i].section() == place.section() }
  }
}
