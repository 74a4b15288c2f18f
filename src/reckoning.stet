// Where the trams might be, for all that the inspector knows. This is worked out from the
// timetable, her closure and her clues alone, and the real trams only appear in claims.
import ./closures { Closure }
import ./railway { Railway, Tram, is_legal_move }
import ./senses { Clue, Zone }
import ./timetable { Minute, Progress, ShiftTime, Trip, delay_never_helps, is_at_stop }
import ./viaduct { Place }

pub data Whereabouts {
  trip: Trip,
  possible: List<Progress>,  // every position that she hasn't ruled out
  held_until: Minute,        // it won't leave a stop before this
}

pub data Reckoning { trams: List<Whereabouts> }

pub spec fn Whereabouts.allows(self, tram: Tram) -> Bool {
  @trip == tram.trip and @possible.has(tram.progress) and @held_until <= tram.held_until
}

// Whether the truth is among the things that she thinks possible.
pub spec fn Reckoning.allows(self, trams: [Tram]) -> Bool {
  @trams.size == trams.size and every i in 0..trams.size { @trams[i].allows(trams[i]) }
}

pub fn Reckoning.new(trips: [Trip]) -> Reckoning {
  Reckoning { trams: trips.map(trip => Whereabouts { trip, possible: [0], held_until: 0 }) }
}

// Returns the tram's position if she's sure of it.
pub fn Whereabouts.certain(self) -> Progress? {
  if @possible is [only] { only } else { none }
}

// Returns the earliest that this tram could be at a place, or none if it can't come there again.
pub fn Whereabouts.earliest_at(self, place: Place, now: ShiftTime, closure: Closure?) -> Int? {
  claim every tram: Tram {
    if @allows(tram) and tram.trip.progress_to(place) is some(target) and tram.progress <= target {
      result is some(time)
        and time <= tram.trip.soonest(tram.progress, now, tram.held_until, closure, target)
    }
  }

  target = try @trip.progress_to(place)

  // The real tram may be held for longer than she knows, which can only make it later.
  prove every tram: Tram {
    if @allows(tram) {
      @trip.soonest(tram.progress, now, @held_until, closure, target)
        <= @trip.soonest(tram.progress, now, tram.held_until, closure, target)
    }
  } by {
    // She knows the closure exactly, so it's the same on both sides.
    delay_never_helps(@trip, tram.progress, now, now, @held_until, tram.held_until, closure, target)
  }

  var earliest: Int? = none
  for progress in @possible {
    if progress <= target {
      arrival = @trip.earliest_arrival(progress, now, @held_until, closure, target)
      earliest = min(earliest else arrival, arrival)
    }
  }

  earliest
}

// Returns the earliest that any tram could be at a place, or none if no more are coming.
pub fn Reckoning.earliest_at(self, place: Place, now: ShiftTime, closure: Closure?) -> Int? {
  claim every trams: List<Tram> {
    every time: Int {
      if @allows(trams) and (result is none or result is some(first) and time < first) {
        every tram in trams { tram.is_beaten_to(place, now, closure, time) }
      }
    }
  }

  @trams.filter_map(tram => tram.earliest_at(place, now, closure)).min()
}

// Moves on from the minute `now` to the next. A tram may linger at any stop, but once it has left,
// its speed is known.
pub fn Reckoning.advance(edit self, now: ShiftTime, closure: Closure?, obstacle: Place?) {
  claim @trams.size == old @trams.size
  claim every i in 0..@trams.size { follows((old @trams)[i], @trams[i], now, closure, obstacle) }

  for edit whereabouts in @trams { whereabouts.advance(now, closure, obstacle) }
}

// Whether a tram that `before` allows can only move to somewhere that `after` allows.
pub spec fn follows(
  before: Whereabouts,
  after: Whereabouts,
  now: Int,
  closure: Closure?,
  obstacle: Place?,
) -> Bool {
  every was: Tram {
    every tram: Tram {
      if before.allows(was) and is_legal_move(was, tram, now, closure, obstacle) {
        after.allows(tram)
      }
    }
  }
}

fn Whereabouts.advance(edit self, now: ShiftTime, closure: Closure?, obstacle: Place?) {
  claim follows(old self, self, now, closure, obstacle)

  var next = List<Progress>()
  for progress in @possible {
    if is_at_stop(progress) { next.push_unique(progress) }
    if @trip.is_time_to_go(progress, @held_until, closure, now) {
      next.push_unique(@trip.run_up_to(progress, obstacle))
    }
  }

  @possible = next
}

pub fn Reckoning.learn(edit self, clues: [Clue]) {
  claim every truth: Railway {
    if (old self).allows(truth.trams) and every clue in clues { clue.is_true(truth) } {
      @allows(truth.trams)
    }
  }

  for clue in clues { @apply(clue) }
}

fn Reckoning.apply(edit self, clue: Clue) {
  claim every truth: Railway {
    if (old self).allows(truth.trams) and clue.is_true(truth) { @allows(truth.trams) }
  }

  match clue {
    :tram_at(i, progress) => @trams[i].possible = [progress]
    :tram_outside(i, zone) => @trams[i].rule_out(zone)
    :tram_held(i, until) => @trams[i].held_until = until
    :no_tram_in(zone) => for edit tram in @trams { tram.rule_out(zone) }
    :some_tram_in(zone) => if @only_candidate(zone) is some(i) { @trams[i].confine_to(zone) }
  }
}

// A signal or a sound doesn't say which tram it is, but sometimes it can only be one.
fn Reckoning.only_candidate(self, zone: Zone) -> Size? {
  first = @trams.find_where(tram => tram.may_be_in(zone))
  last = @trams.find_last_where(tram => tram.may_be_in(zone))
  if first == last { first } else { none }
}

fn Whereabouts.may_be_in(self, zone: Zone) -> Bool {
  @possible.any(progress => zone.holds(@trip, progress))
}

fn Whereabouts.confine_to(edit self, zone: Zone) {
  @possible = @possible.filter(progress => zone.holds(@trip, progress))
}

fn Whereabouts.rule_out(edit self, zone: Zone) {
  @possible = @possible.filter(progress => not zone.holds(@trip, progress))
}
