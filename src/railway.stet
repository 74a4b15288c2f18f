// Where the trams really are, and how they move.
import random { Rng }
import ./closures { Closure, closure_minutes, closures_per_day, in_force }
import ./timetable {
  Minute, Progress, ShiftTime, Trip, delay_never_helps, is_at_stop, legs_per_trip,
  lapsed_closure_delays_none, running_never_gains, shift_end,
}
import ./viaduct { Place, Section, last_step, section_length }

// Minutes lost at a stop, to passengers or to the fog.
pub type Delay = Int where 0 <= it <= 60

// Whether a tram has had to stop for the inspector in the last minute.
pub type Brakes = off | on

pub data Tram {
  trip: Trip,
  delays: [Delay; legs_per_trip],
  progress: Progress,
  held_until: Minute,  // when it was or will be ready to leave the last stop that it reached
  brakes: Brakes,
}

pub fn Tram.new(trip: Trip, delays: [Delay; legs_per_trip]) -> Tram {
  Tram { trip, delays, progress: 0, held_until: trip.start + delays[0], brakes: :off }
}

// Returns a tram that's delayed at some of its stops, by up to `worst` minutes.
pub fn Tram.running_late(trip: Trip, worst: Delay, edit rng: Rng) -> Tram {
  claim result.trip == trip

  var delays: [Delay; legs_per_trip] = [0; legs_per_trip]
  for edit delay in delays {
    if rng.chance(0.4) { delay = rng.between(0, worst) }
  }

  Tram.new(trip, delays)
}

pub fn Tram.place(self) -> Place { @trip.place_at(@progress) }

pub fn Tram.section(self) -> Section? { @place().section() }

pub fn Tram.section_ahead(self) -> Section? { @trip.section_ahead(@progress) }

// Whether a tram can't be at `place` by `time`, because it's too far off or isn't going there.
pub spec fn Tram.is_beaten_to(self, place: Place, now: Int, closure: Closure?, time: Int) -> Bool {
  if @trip.progress_to(place) is some(target) and @progress <= target {
    time < @trip.soonest(@progress, now, @held_until, closure, target)
  } else {
    true
  }
}

pub type Railway {
  pub readonly now: ShiftTime,
  pub readonly trams: List<Tram>,
  pub readonly closure: Closure? = none,  // only while it's in force
  pub readonly closures_left: Size = closures_per_day,
}
  // No two trams are ever in the same section.
  claim every i in 0..@trams.size {
    every j in 0..@trams.size {
      if i != j { are_apart(@trams[i], @trams[j]) }
    }
  }
  // No tram is ever past a stop until its printed time for leaving has gone by.
  claim every tram in @trams { has_kept_to_timetable(tram, @now) }
  // A tram is only ever held at a stop.
  claim every tram in @trams { is_at_stop(tram.progress) or tram.held_until <= @now }
  // A closure is never kept once its time is up.
  claim if @closure is some(closed) { @now < closed.until }

spec fn are_apart(one: Tram, other: Tram) -> Bool {
  one.section() is none or one.section() != other.section()
}

spec fn has_kept_to_timetable(tram: Tram, now: Int) -> Bool {
  every stop: Progress {
    if is_at_stop(stop) and stop < tram.progress { now > tram.trip.departure(stop) }
  }
}

pub fn Railway.new(trams: [Tram]) -> Railway {
  require trams.all(tram => tram.progress == 0 and tram.brakes == :off)

  claim result.trams == trams

  Railway { now: timetable.shift_start, trams }
}

// Returns the position in `trams` of the tram that's in a section.
pub fn Railway.occupant(self, section: Section) -> Size? { find_occupant(@trams, section) }

fn find_occupant(trams: [Tram], section: Section) -> Size? {
  trams.find_where(tram => tram.section() == section)
}

// Keeps trams from entering a section, starting now.
pub fn Railway.close(edit self, section: Section) -> Closure {
  proved require @closure is none and @closures_left > 0

  closure = Closure { section, until: @now + closure_minutes }
  @closure = closure
  @closures_left -= 1
  closure
}

// Ends any closure before its time.
pub fn Railway.reopen(edit self) { @closure = none }

// Runs the trams for a minute. `obstacle` is where the inspector is, unless she's in shelter.
pub fn Railway.advance(edit self, obstacle: Place?) {
  require @now < shift_end

  claim @now == old @now + 1 and @trams.size == old @trams.size
  claim every i in 0..@trams.size {
    is_legal_move((old @trams)[i], @trams[i], old @now, old @closure, obstacle)
  }

  // A tram doesn't even enter a section in the minute that another is leaving it.
  claim every i in 0..@trams.size { entered_only_if_empty(old @trams, i, @trams[i]) }

  // Nor does one enter a closed section, which stays closed for exactly its time.
  claim none_entered(old @closure, old @trams, @trams)
  claim @closure == in_force(old @closure, @now) and @closures_left == old @closures_left

  // Nor does one stand or brake without a reason.
  claim every i in 0..@trams.size {
    ran_if_free(old @trams, @trams, i, old @now, old @closure, obstacle)
  }

  before = copy @trams

  // Trams move in the timetable's order, so the earlier of two that want a section gets it.
  for i in 0..@trams.size {
    invariant every j in 0..i {
      is_legal_move(before[j], @trams[j], @now, @closure, obstacle)
    }

    invariant every j in 0..i { entered_only_if_empty(before, j, @trams[j]) }
    invariant every j in 0..i { ran_if_free(before, @trams, j, @now, @closure, obstacle) }
    invariant every j in i..@trams.size { @trams[j] == before[j] }
    invariant every j in 0..@trams.size {
      every k in 0..@trams.size {
        if j != k { are_apart(@trams[j], @trams[k]) }
      }
    }

    // The trams are held to the timetable as it will stand once the clock has moved on.
    invariant every tram in @trams { has_kept_to_timetable(tram, @now + 1) }

    if may_move(@trams[i], before, @trams, @now, @closure) {
      @trams[i].drive(@now, obstacle)
    } else {
      @trams[i].brakes = :off
    }
  }

  @now += 1
  if @closure is some(closed) and closed.until <= @now { @closure = none }
}

// Whether any tram that's in the closed section was there before.
pub spec fn none_entered(closure: Closure?, before: [Tram], after: [Tram]) -> Bool {
  after.size == before.size and every i in 0..after.size {
    if closure is some(closed) and after[i].section() == closed.section {
      before[i].section() == closed.section
    }
  }
}

// What a minute can do to a tram: it stands at a stop, or it runs until something is in its way.
pub spec fn is_legal_move(
  before: Tram,
  after: Tram,
  now: Int,
  closure: Closure?,
  obstacle: Place?,
) -> Bool {
  (trip, from) = (before.trip, before.progress)
  stood = is_at_stop(from) and after.progress == from and after.brakes == :off
  ran = trip.is_time_to_go(from, before.held_until, closure, now)
    and after.progress == trip.run_up_to(from, obstacle)
    and (after.brakes == :off) == (after.progress == trip.run(from))
  after.trip == trip and after.held_until >= before.held_until and (stood or ran)
}

pub spec fn are_legal_moves(
  before: [Tram],
  after: [Tram],
  now: Int,
  closure: Closure?,
  obstacle: Place?,
) -> Bool {
  after.size == before.size
    and every i in 0..after.size { is_legal_move(before[i], after[i], now, closure, obstacle) }
}

// Whether nothing but the inspector could hold a tram in this minute. At a stop, its time has to
// have come, and the section ahead has to be open and empty, and not be taken by a tram with a
// lower number.
pub spec fn is_free_to_go(
  before: [Tram],
  after: [Tram],
  i: Int,
  now: Int,
  closure: Closure?,
) -> Bool {
  require 0 <= i < before.size, after.size == before.size

  tram = before[i]
  ahead = tram.section_ahead() else return false
  if not is_at_stop(tram.progress) { return true }
  now >= max(tram.trip.departure(tram.progress), tram.held_until)
    and closure?.section != ahead
    and every other in before { other.section() != ahead }
    and every j in 0..i { after[j].section() != ahead }
}

// Whether a minute's running would take a tram as far as someone who's at `obstacle`.
pub spec fn Tram.would_hit(self, obstacle: Place?) -> Bool {
  obstacle is some(place)
    and @trip.progress_to(place) is some(there)
    and @progress < there <= @trip.run(@progress)
}

// A tram that's free to go runs at its speed, or else stops a step short of her. Any other stands.
pub spec fn ran_if_free(
  before: [Tram],
  after: [Tram],
  i: Int,
  now: Int,
  closure: Closure?,
  obstacle: Place?,
) -> Bool {
  require 0 <= i < before.size, after.size == before.size

  (was, tram) = (before[i], after[i])
  if not is_free_to_go(before, after, i, now, closure) {
    tram == Tram { ..was, brakes: :off }
  } else if was.would_hit(obstacle) {
    tram.progress < last_step
      and tram.trip.place_at(tram.progress + 1) == obstacle
      and tram.held_until == was.held_until
      and tram.brakes == :on
  } else {
    tram.progress == was.trip.run(was.progress) and tram.brakes == :off
  }
}

// A tram can't gain on its earliest arrival, however it moves.
pub proof fn stays_beaten(
  before: Tram,
  after: Tram,
  now: Int,
  closure: Closure?,
  obstacle: Place?,
  place: Place,
  time: Int,
) {
  require is_legal_move(before, after, now, closure, obstacle),
    before.is_beaten_to(place, now, closure, time)

  claim after.is_beaten_to(place, now + 1, in_force(closure, now + 1), time)

  if before.trip.progress_to(place) is some(target) and after.progress <= target {
    running_never_gains(
      before.trip, before.progress, after.progress, now, before.held_until, closure, target,
    )
    delay_never_helps(
      before.trip,
      after.progress,
      now + 1,
      now + 1,
      before.held_until,
      after.held_until,
      closure,
      target,
    )

    if closure is some(closed) and closed.until <= now + 1 {
      lapsed_closure_delays_none(
        before.trip,
        after.progress,
        now + 1,
        after.held_until,
        closed,
        target,
      )
    }
  }
}

// A tram that can't be at a place in a minute's time won't have to stop for someone there.
pub proof fn beaten_tram_runs_free(
  before: Tram,
  after: Tram,
  now: Int,
  closure: Closure?,
  place: Place,
) {
  require is_legal_move(before, after, now, closure, place),
    before.is_beaten_to(place, now, closure, now + 1)

  claim after.brakes == :off
}

spec fn entered_only_if_empty(before: [Tram], index: Int, after: Tram) -> Bool {
  every j in 0..before.size {
    if j != index { are_apart(after, before[j]) }
  }
}

// A section has to have been empty as the minute began, and not have been taken since.
fn may_move(tram: Tram, before: [Tram], trams: [Tram], now: ShiftTime, closure: Closure?) -> Bool {
  section = tram.section_ahead() else return false
  has_clear_signal = not is_at_stop(tram.progress)
    or (find_occupant(before, section) is none and find_occupant(trams, section) is none)
  has_clear_signal and tram.trip.is_time_to_go(tram.progress, tram.held_until, closure, now)
}

fn Tram.drive(edit self, now: ShiftTime, obstacle: Place?) {
  from = @progress
  @progress = @trip.run_up_to(from, obstacle)
  @brakes = if @progress == @trip.run(from) { :off } else { :on }
  if from < @progress < last_step and is_at_stop(@progress) {
    @held_until = max(now + 1, @trip.departure(@progress)) + @delays[@progress / section_length]
  }
}
