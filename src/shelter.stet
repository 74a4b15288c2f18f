// Which alcoves and platforms the inspector is sure to reach ahead of every tram.
import ./closures { Closure, in_force }
import ./railway { Railway, Tram, are_legal_moves, beaten_tram_runs_free, stays_beaten }
import ./reckoning { Reckoning }
import ./timetable { ShiftTime, shift_end }
import ./viaduct { Direction, Line, Place, Section, Step, junction_step, section_length }

// A walk in one direction along one line.
pub data Way { line: Line, from: Step, to: Step }

pub fn Way.steps(self) -> Int { (@to - @from).abs() }

pub fn Way.start(self) -> Place { Place.on(@line, @from) }

pub fn Way.end(self) -> Place { Place.on(@line, @to) }

// Returns the direction of its first step.
pub fn Way.direction(self) -> Direction {
  if @to < @from { return :west }
  if @line == :low and @from == junction_step { :down } else { :east }
}

pub fn Way.passes(self, step: Step) -> Bool { min(@from, @to) <= step <= max(@from, @to) }

// Whether it has no platform between its ends. Stepping onto one would end her closure.
pub spec fn Way.is_in_one_section(self) -> Bool {
  max(@from, @to) <= (min(@from, @to) / section_length + 1) * section_length
}

// Returns what's left of the way after its first step.
pub fn Way.rest(self) -> Way {
  require @from != @to

  Way { ..self, from: if @from < @to { @from + 1 } else { @from - 1 } }
}

// Whether someone who sets off at `set_off` beats each of these trams to every step of the way,
// even if it has no more delays. A platform is off the track, so a tram may be at a stop first.
pub spec fn Way.is_clear(self, trams: [Tram], now: Int, closure: Closure?, set_off: Int) -> Bool {
  every step: Step {
    if @passes(step) { @is_clear_at(step, trams, now, closure, set_off) }
  }
}

pub spec fn Way.is_clear_at(
  self,
  step: Step,
  trams: [Tram],
  now: Int,
  closure: Closure?,
  set_off: Int,
) -> Bool {
  place = Place.on(@line, step)
  place.is_stop() or every tram in trams {
    tram.is_beaten_to(place, now, closure, set_off + (step - @from).abs())
  }
}

// Someone who takes the first step of a clear way stops no tram, and the rest of it is still clear.
pub proof fn stays_clear(
  way: Way,
  before: [Tram],
  after: [Tram],
  now: Int,
  closure: Closure?,
  obstacle: Place?,
) {
  require way.from != way.to and way.is_clear(before, now, closure, now)
  require are_legal_moves(before, after, now, closure, obstacle)
  require obstacle is none or (obstacle == way.rest().start() and not way.rest().start().is_stop())

  claim every tram in after { tram.brakes == :off }
  claim way.rest().is_clear(after, now + 1, in_force(closure, now + 1), now + 1)

  rest = way.rest()

  // She beats every tram to the step that she's now on, so none has to brake for her.
  prove every i in 0..after.size { after[i].brakes == :off } by {
    if obstacle is some(place) {
      // A tram only brakes for her if it could be at her place within the minute.
      beaten_tram_runs_free(before[i], after[i], now, closure, place)
    }
  }

  // And none has gained on her at the steps that are left.
  prove every step: Step {
    every i in 0..after.size {
      if rest.passes(step) and not Place.on(way.line, step).is_stop() {
        after[i].is_beaten_to(
          Place.on(way.line, step),
          now + 1,
          in_force(closure, now + 1),
          now + (step - way.from).abs(),
        )
      }
    }
  } by {
    stays_beaten(
      before[i],
      after[i],
      now,
      closure,
      obstacle,
      Place.on(way.line, step),
      now + (step - way.from).abs(),
    )
  }
}

// Someone who waits at the start of a way, with time to spare, stops no tram, and it stays clear.
pub proof fn waiting_is_safe(
  way: Way,
  set_off: Int,
  before: [Tram],
  after: [Tram],
  now: Int,
  closure: Closure?,
  obstacle: Place?,
) {
  require now < set_off and way.is_clear(before, now, closure, set_off)
  require are_legal_moves(before, after, now, closure, obstacle)
  require obstacle is none or (obstacle == way.start() and not way.start().is_stop())

  claim every tram in after { tram.brakes == :off }
  claim way.is_clear(after, now + 1, in_force(closure, now + 1), set_off)

  // No tram can be where she's standing until after she has set off.
  prove every i in 0..after.size { after[i].brakes == :off } by {
    if obstacle is some(place) {
      // A tram only brakes for her if it could be at her place within the minute.
      beaten_tram_runs_free(before[i], after[i], now, closure, place)
    }
  }

  // And none has gained on her at any step of the way.
  prove every step: Step {
    every i in 0..after.size {
      if way.passes(step) and not Place.on(way.line, step).is_stop() {
        after[i].is_beaten_to(
          Place.on(way.line, step),
          now + 1,
          in_force(closure, now + 1),
          set_off + (step - way.from).abs(),
        )
      }
    }
  } by {
    stays_beaten(
      before[i],
      after[i],
      now,
      closure,
      obstacle,
      Place.on(way.line, step),
      set_off + (step - way.from).abs(),
    )
  }
}

pub data Shelter {
  way: Way,
  spare: Size?,  // how long she can wait before she sets off, or none if it isn't safe
}

pub fn Shelter.is_safe(self) -> Bool { @spare is not none }

// Whether it leads from `place` to a shelter, and the way would be clear after any spare time.
pub spec fn Shelter.is_true(self, place: Place, truth: Railway) -> Bool {
  @way.start() == place
    and @way.end().is_shelter()
    and @way.is_in_one_section()
    and if @spare is some(spare) {
      @way.is_clear(truth.trams, truth.now, truth.closure, truth.now + spare)
    }
}

// Returns the other shelters in her section, or in each section that ends at her platform. The
// nearest come first.
pub fn survey(
  place: Place,
  reckoning: Reckoning,
  now: ShiftTime,
  closure: Closure?,
) -> List<Shelter> {
  claim every shelter in result {
    shelter.way.start() == place
      and shelter.way.end().is_shelter()
      and shelter.way.is_in_one_section()
  }

  claim every trams: List<Tram> {
    every shelter in result {
      if reckoning.allows(trams) and shelter.spare is some(spare) {
        shelter.way.is_clear(trams, now, closure, now + spare)
      }
    }
  }

  ways_to_shelter(place).map(way => {
    Shelter { way, spare: Size.of(latest_start(way, reckoning, now, closure) - now) }
  })
}

fn ways_to_shelter(place: Place) -> List<Way> {
  claim every way in result {
    way.start() == place and way.end().is_shelter() and way.is_in_one_section()
  }

  var ways = List<Way>()
  for section in Section.all {
    if not section.reaches(place) { continue }
    for to in section.west.step..=section.east.step {
      way = Way { line: section.east.line, from: place.step, to }
      if to != place.step and way.end().is_shelter() { ways.push(way) }
    }
  }

  ways.sorted_by(way => way.steps())
}

// Returns the latest time at which she can safely set off, which may already have gone by.
fn latest_start(way: Way, reckoning: Reckoning, now: ShiftTime, closure: Closure?) -> Int {
  claim every trams: List<Tram> {
    if reckoning.allows(trams) { way.is_clear(trams, now, closure, result) }
  }

  var latest = shift_end
  for step in min(way.from, way.to)..max(way.from, way.to) + 1 {
    invariant every trams: List<Tram> {
      every done: Step {
        if reckoning.allows(trams) and way.passes(done) and done < step {
          way.is_clear_at(done, trams, now, closure, latest)
        }
      }
    }

    place = Place.on(way.line, step)
    if not place.is_stop() and reckoning.earliest_at(place, now, closure) is some(arrival) {
      latest = min(latest, arrival - 1 - (step - way.from).abs())
    }
  }

  latest
}
