// Whole days, played in the game and in the model at once, by an inspector who roams all three arms
// of the viaduct and often gets in a tram's way.
import random { Rng }
import ./helpers { late_trams }
import ./masonry { all_stones }
import ./model { Model, direction_to, is_platform, is_shelter, spot_of }
import ./railway { Tram }
import ./shift { Action, Shift }
import ./timetable { Heading, Trip, shift_start }
import ./viaduct { Direction, Line, Place, Stop }
import ./week { Day }

pub data Outing {
  shift: Shift,
  model: Model,
  rng: Rng,
  has_closures: Bool,
  goal: Stop = :junction,
  plan: List<Action> = [],
}

// `today` has just begun with these trams, and `missed` has the stones that are slowing them.
pub fn Outing.of(
  today: Shift,
  trams: [Tram],
  missed: [Place],
  rng: Rng,
  has_closures: Bool,
) -> Outing {
  Outing { shift: today, model: Model.new(trams, today.place, missed), rng, has_closures }
}

pub fn Outing.new(seed: u32, day: Day, has_closures: Bool = false) -> Outing {
  var rng = random.new(seed)
  missed = rng.sample(all_stones(), Int(day))
  trams = late_trams(edit rng, day.trips_each_way, day.worst_delay, week.sections_with(missed))
  Outing.of(Shift.new(trams, missed, day.start, day.visibility), trams, missed, rng, has_closures)
}

// A day with no fog, on which 16 trams start at any old time, so that they crowd at the stops.
pub fn Outing.crowded(seed: u32) -> Outing {
  var rng = random.new(seed), trams = List<Tram>()
  missed = rng.sample(all_stones(), rng.below(9))
  for _ in 0..16 {
    (line, heading) = (Line.all[rng.below(2)], Heading.all[rng.below(2)])
    trip = Trip { line, heading, start: shift_start + rng.below(120) }
    slowed = timetable.with_slow_orders(trip, week.sections_with(missed))
    trams.push(Tram.running_late(slowed, 16, edit rng))
  }

  start = Stop.all[rng.below(Stop.all.size)]
  Outing.of(Shift.new(trams, missed, start, 100), trams, missed, rng, has_closures: true)
}

// Takes her next action in both, and returns it, or none if the game refused it.
pub fn Outing.go_on(edit self) -> Action? {
  while @plan.is_empty() { @plan = @choose() }
  action = @plan.remove(0)
  @model.act(action)
  @shift.act(action) catch refusal {
    // She has to back away from a tram that she has met head on.
    away: Direction = if action == :walk(:west) { :east } else { :west }
    @plan = if refusal == :tram_in_the_way { List.filled(9, Action.walk(away)) } else { [] }
    return none
  }

  if action == :take_shelter { @model.walk_to(spot_of(@shift.place)) }
  if action is :walk(_) and is_shelter(@model.inspector) { @plan.clear() }
  action
}

fn Outing.choose(edit self) -> List<Action> {
  here = @model.inspector
  if @has_closures and @rng.chance(0.3) {
    stray = Direction.all[@rng.below(Direction.all.size)]
    onward = direction_to(here, spot_of(@goal.place())) else stray
    return [:close(if @rng.chance(0.6) { onward } else { stray })]
  }

  if is_platform(here) and @rng.chance(0.3) { return [:telephone] }
  if @rng.chance(0.5) {
    stray = Action.walk(Direction.all[@rng.below(Direction.all.size)])
    others: List<Action> = [:wait, :tap, :listen, :telephone, :take_shelter, stray]
    return [others[@rng.below(others.size)]]
  }

  direction = direction_to(here, spot_of(@goal.place())) else {
    @goal = Stop.all[@rng.below(Stop.all.size)]
    return []
  }

  List.filled(@rng.between(1, 9), Action.walk(direction))
}

// Plays the rest of the day, and shows `inspect` each action that the game accepts.
pub fn Outing.play(edit self, inspect: fn(Outing, Action)) {
  while not @model.is_over() {
    if @go_on() is some(action) { inspect(self, action) }
  }
}

// Plays this day three times with no closures and twice with them, with the same seeds in every
// run.
pub fn after_each_action(day: Day, inspect: fn(Outing, Action)) {
  for round in 0..5 {
    Outing.new(u32(5 * round + Int(day)), day, has_closures: round >= 3).play(inspect)
  }
}

// The test that calls this runs once for each of these days.
pub fn each_crowded_day() -> Outing { Outing.crowded(u32(each(0..20))) }

test "the outings close every section, with trams both inside and kept waiting" {
  var closed = Set<viaduct.Section>(), inside = 0, waiting = 0
  for day in Day.all {
    after_each_action(day, (out, _) => {
      for entry in out.shift.journal[out.shift.first_new_entry..] {
        if entry.event is :section_closed(closure, occupant) {
          closed.add(closure.section)
          if occupant is not none { inside += 1 }
        }

        if entry.event is :telephoned(reports) {
          waiting += reports.count(told => told.status == :waiting_for_closure)
        }
      }
    })
  }

  expect closed.size == 6 and inside > 0 and waiting > 0
}
