// The day's trips: their printed times, their speeds, and the earliest that a tram could arrive.
import random { Rng }
import ./closures { Closure }
import ./viaduct { Line, Place, Section, Step, Stop, junction_step, last_step, section_length }

// Times are minutes since midnight. The inspector takes one step in a minute.
pub const shift_start = 6 * 60
pub const shift_end = 10 * 60

// Steps a minute.
pub const full_speed = 3
pub const slow_speed = 2

// A tram has six minutes to cross a section, and two to stand at the next stop.
const minutes_per_leg = 8
pub const legs_per_trip = 4

// Trips start an even number of legs apart. Trams that keep time then only ever meet at a stop.
const minutes_between_starts = 2 * minutes_per_leg
const start_count = (shift_end - shift_start) / minutes_between_starts

pub type Minute = Int where 0 <= it <= 24 * 60
pub type ShiftTime = Int where shift_start <= it <= shift_end

// How many steps a tram has come from the start of its trip.
pub type Progress = Step

pub type Heading = eastbound | westbound

pub data Trip {
  line: Line,
  heading: Heading,
  start: ShiftTime,
  is_slow: [Bool; legs_per_trip] = [false; legs_per_trip],  // for each section, in the order run
}

pub fn is_at_stop(progress: Progress) -> Bool { progress % section_length == 0 }

// A tram is in a shed, where it can't be seen or heard, before and after its trip.
pub fn is_out_of_shed(progress: Progress) -> Bool { 0 < progress < last_step }

// Returns the progress at which a tram reaches its next stop.
pub fn next_stop(progress: Progress) -> Progress {
  require progress < last_step

  (progress / section_length + 1) * section_length
}

pub fn Trip.place_at(self, progress: Progress) -> Place {
  Place.on(@line, if @heading == :eastbound { progress } else { last_step - progress })
}

// Returns none if the trip doesn't pass this place.
pub fn Trip.progress_to(self, place: Place) -> Progress? {
  claim if result is some(progress) { @place_at(progress) == place }
  claim every progress: Progress {
    if @place_at(progress) == place { result == progress }
  }

  if place.step > junction_step and place.line != @line { return none }
  if @heading == :eastbound { place.step } else { last_step - place.step }
}

// Returns the section that a tram is in or will enter next, or none if its trip is over.
pub fn Trip.section_ahead(self, progress: Progress) -> Section? {
  if progress == last_step { return none }
  @place_at(if is_at_stop(progress) { progress + 1 } else { progress }).section()
}

// Returns the stop that a tram is at, or the last one that it left.
pub fn Trip.last_stop(self, progress: Progress) -> Stop {
  claim result.place() == @place_at(progress / section_length * section_length)

  @place_at(progress - progress % section_length).stop() else panic("every section ends at a stop")
}

pub fn Trip.destination(self) -> Stop { @last_stop(last_step) }

// Returns the printed time for leaving `last_stop(progress)`.
pub fn Trip.departure(self, progress: Progress) -> Minute {
  @start + progress / section_length * minutes_per_leg
}

// Returns the printed time for leaving a stop, or for passing any other place. It doesn't allow for
// slow orders.
pub fn Trip.due_at(self, progress: Progress) -> Minute {
  claim if is_at_stop(progress) and progress < last_step { result == @departure(progress) }

  if progress == last_step {
    return @departure(last_step - 1) + section_length / full_speed
  }

  @departure(progress) + (progress % section_length).ceil_div(full_speed)
}

pub fn Trip.speed(self, progress: Progress) -> Int {
  require progress < last_step

  if @is_slow[progress / section_length] { slow_speed } else { full_speed }
}

// Returns where a minute's running takes a tram that has nothing in its way.
pub fn Trip.run(self, progress: Progress) -> Progress {
  if progress == last_step { return progress }
  min(progress + @speed(progress), next_stop(progress))
}

// Whether a tram covers two steps a minute in these sections and three elsewhere, up to each stop.
pub spec fn Trip.is_slow_just_in(self, slow_sections: [Section]) -> Bool {
  opaque

  every progress: Progress {
    if @section_ahead(progress) is some(section) {
      steps = if slow_sections.has(section) { 2 } else { 3 }
      @run(progress) == min(progress + steps, next_stop(progress))
    }
  }
}

// Like `run`, but the tram stops a step short of anyone who's on the track at `obstacle`.
pub fn Trip.run_up_to(self, progress: Progress, obstacle: Place?) -> Progress {
  claim every passed: Progress {
    if progress < passed <= result { @place_at(passed) != obstacle }
  }

  unhindered = @run(progress)
  place = obstacle else return unhindered
  blocked = @progress_to(place) else return unhindered
  if progress < blocked <= unhindered { blocked - 1 } else { unhindered }
}

// Returns the first time at which the timetable, a delay and a closure all let a tram leave a stop.
pub fn Trip.earliest_departure(
  self,
  stop: Progress,
  held_until: Minute,
  closure: Closure?,
) -> Minute {
  own_time = max(@departure(stop), held_until)
  closed = closure else return own_time
  if @section_ahead(stop) == closed.section { max(own_time, closed.until) } else { own_time }
}

// Returns whether the clock lets a tram move. It only ever holds one at a stop.
pub fn Trip.is_time_to_go(
  self,
  progress: Progress,
  held_until: Minute,
  closure: Closure?,
  now: Int,
) -> Bool {
  not is_at_stop(progress) or now >= @earliest_departure(progress, held_until, closure)
}

// Returns the time when a tram that's at `from` now would reach `target`, if it had no new delay.
pub fn Trip.earliest_arrival(
  self,
  from: Progress,
  now: Minute,
  held_until: Minute,
  closure: Closure?,
  target: Progress,
) -> Int {
  claim result == @soonest(from, now, held_until, closure, target)

  var progress = from, time: Int = now
  while progress < target {
    invariant @soonest(progress, time, held_until, closure, target)
      == @soonest(from, now, held_until, closure, target)

    if is_at_stop(progress) {
      time = max(time, @earliest_departure(progress, held_until, closure))
    }

    end = min(next_stop(progress), target)
    time += (end - progress).ceil_div(@speed(progress))
    progress = end
  }

  time
}

// The same, for claims.
pub spec fn Trip.soonest(
  self,
  from: Progress,
  now: Int,
  held_until: Int,
  closure: Closure?,
  target: Progress,
) -> Int {
  decreases target - from
  claim result >= now
  claim if from < target { result > now }

  if from >= target { return now }
  leaves = @moves_off(from, now, held_until, closure)
  end = min(next_stop(from), target)
  @soonest(end, leaves + (end - from).ceil_div(@speed(from)), held_until, closure, target)
}

spec fn Trip.moves_off(self, from: Progress, now: Int, held_until: Int, closure: Closure?) -> Int {
  if not is_at_stop(from) { return now }
  ready = max(now, max(@departure(from), held_until))
  if closure is some(closed) and @section_ahead(from) == closed.section {
    max(ready, closed.until)
  } else {
    ready
  }
}

// A tram that starts later, or is held for longer, can't arrive sooner.
pub proof fn delay_never_helps(
  trip: Trip,
  from: Progress,
  now: Int,
  later: Int,
  held_until: Int,
  held_longer: Int,
  closure: Closure?,
  target: Progress,
) {
  require now <= later, held_until <= held_longer
  decreases target - from

  claim trip.soonest(from, now, held_until, closure, target)
    <= trip.soonest(from, later, held_longer, closure, target)

  if from < target {
    end = min(next_stop(from), target)
    running = (end - from).ceil_div(trip.speed(from))
    leaves = trip.moves_off(from, now, held_until, closure)
    leaves_later = trip.moves_off(from, later, held_longer, closure)
    delay_never_helps(
      trip,
      end,
      leaves + running,
      leaves_later + running,
      held_until,
      held_longer,
      closure,
      target,
    )
  }
}

// A minute's standing or running never brings the earliest arrival forward.
pub proof fn running_never_gains(
  trip: Trip,
  from: Progress,
  to: Progress,
  now: Int,
  held_until: Minute,
  closure: Closure?,
  target: Progress,
) {
  require from <= to <= min(trip.run(from), target)
  require to == from or trip.is_time_to_go(from, held_until, closure, now)

  claim trip.soonest(from, now, held_until, closure, target)
    <= trip.soonest(to, now + 1, held_until, closure, target)

  if to == from {
    delay_never_helps(trip, from, now, now + 1, held_until, held_until, closure, target)
  }
}

// A closure whose time is up makes no difference to any arrival.
pub proof fn lapsed_closure_delays_none(
  trip: Trip,
  from: Progress,
  now: Int,
  held_until: Int,
  closure: Closure,
  target: Progress,
) {
  require closure.until <= now
  decreases target - from

  claim trip.soonest(from, now, held_until, closure, target)
    == trip.soonest(from, now, held_until, none, target)

  if from < target {
    end = min(next_stop(from), target)
    arrives = trip.moves_off(from, now, held_until, none) + (end - from).ceil_div(trip.speed(from))
    lapsed_closure_delays_none(trip, end, arrives, held_until, closure, target)
  }
}

pub type TripCount = Int where 1 <= it <= start_count

// Returns `each_way` trips in each direction, in order of their starts.
pub fn plan_trips(edit rng: Rng, each_way: TripCount, slow_sections: [Section]) -> List<Trip> {
  claim result.size == 2 * each_way
  claim every trip in result { trip.is_slow_just_in(slow_sections) }

  var trips = List<Trip>()
  for heading in Heading.all {
    // The lines take turns, so that neither branch is ever quiet for long.
    first_line = rng.below(2)
    for index in 0..each_way {
      // Each trip starts in its own share of the shift, which spreads them out.
      slot = rng.between(index * start_count / each_way, (index + 1) * start_count / each_way - 1)
      line = Line.all[(first_line + index) % 2]
      trip = Trip { line, heading, start: shift_start + slot * minutes_between_starts }
      trips.push(with_slow_orders(trip, slow_sections))
    }
  }

  trips.sorted_by(trip => trip.start)
}

pub fn with_slow_orders(trip: Trip, slow_sections: [Section]) -> Trip {
  claim result.is_slow_just_in(slow_sections)

  var slowed = trip
  for leg in 0..legs_per_trip {
    section = trip.place_at(leg * section_length + 1).section()
    slowed.is_slow[leg] = slow_sections.any(slow => slow == section)
  }

  slowed
}

pub fn clock_time(minute: Int) -> Text { "{minute / 60}:{(minute % 60).zero_pad(2)}" }
