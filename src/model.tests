// A slow, plain railway, written from SPEC.md and NOTES.md, for other tests to compare the game
// with. It has its own map and its own numbers, and calls none of the game's functions, so that a
// slip in one of those can't be in both.
import ./railway { Tram }
import ./shift { Action }
import ./timetable { Heading }
import ./viaduct { Direction, Place }

// A spot is a number of steps east of the depot, plus this if it's on the low line.
pub const low = 1000

const alcoves = [6, 12, 28, 44, 64, low + 46, low + 61]

pub fn spot_on(is_low: Bool, step: Int) -> Int {
  if is_low and step > 36 { low + step } else { step }
}

pub fn spot_of(place: Place) -> Int { spot_on(place.line == :low, place.step) }

pub table stop_name(spot: Int) -> Str? {
  0    => "Depot"
  18   => "Mill"
  36   => "Junction"
  54   => "Chapel"
  72   => "Summit"
  1054 => "Kiln"
  1072 => "Quarry"
  else => none
}

pub fn is_platform(spot: Int) -> Bool { stop_name(spot) is not none }

pub fn is_alcove(spot: Int) -> Bool { alcoves.has(spot) }

pub fn is_shelter(spot: Int) -> Bool { is_platform(spot) or is_alcove(spot) }

fn share_a_section(one: Int, other: Int) -> Bool {
  is_same_stretch = one / low == other / low and one % low / 18 == other % low / 18
  is_same_stretch and not is_platform(one) and not is_platform(other)
}

pub fn steps_between(one: Int, other: Int) -> Int {
  if one / low == other / low { return (one - other).abs() }
  (one % low - 36).abs() + (other % low - 36).abs()
}

pub fn next_to(spot: Int, direction: Direction) -> Int? {
  match direction {
    :west | :up if spot == low + 37 => 36
    :down if spot == 36 => low + 37
    :west if spot > 0 => spot - 1
    :east if spot % low < 72 => spot + 1
    else => none
  }
}

pub data ModelTram {
  plan: Tram,  // Only its line, heading, start and delays are read.
  ready_at: Int,
  steps: Int = 0,
}

pub fn ModelTram.spot_after(self, steps: Int) -> Int {
  spot_on(
    @plan.trip.line == :low,
    if @plan.trip.heading == :eastbound { steps } else { 72 - steps },
  )
}

pub fn ModelTram.spot(self) -> Int { @spot_after(@steps) }

pub fn ModelTram.is_out(self) -> Bool { 0 < @steps < 72 }

pub fn ModelTram.printed_time(self, stops_passed: Int) -> Int {
  @plan.trip.start + 8 * stops_passed
}

pub data Model {
  trams: List<ModelTram>,
  inspector: Int,
  missed: List<Int>,  // yesterday's loose stones that she didn't find
  now: Int = 6 * 60,
  fines: Int = 0,
  paid_for: List<Heading> = [],     // since she was last in shelter
  closures: List<(Int, Int)> = [],  // a spot in each section closed today, and when it opens
}

pub fn Model.new(trams: [Tram], start: Place, missed: [Place]) -> Model {
  Model {
    trams: trams.map(plan => ModelTram { plan, ready_at: plan.trip.start + plan.delays[0] }),
    inspector: spot_of(start),
    missed: missed.map(spot_of),
  }
}

pub fn Model.is_over(self) -> Bool { @now >= 10 * 60 }

// Returns the tram that's in the same section as a spot.
pub fn Model.occupant(self, spot: Int) -> Size? {
  @trams.find_where(tram => share_a_section(tram.spot(), spot))
}

pub fn Model.is_closed(self, spot: Int) -> Bool {
  @closures.any(((closed, until)) => @now < until and share_a_section(closed, spot))
}

// The model has no opinion on which shelter is safe, so a test has to walk her there by `walk_to`.
pub fn Model.act(edit self, action: Action) {
  match action {
    :walk(direction) => _ = @walk(direction)
    :wait | :tap | :listen => @pass_minute()
    :telephone => if is_platform(@inspector) {
      @pass_minute()
      if not @is_over() { @pass_minute() }
    }
    :close(direction) => @close(direction)
    :take_shelter => {}
  }
}

fn Model.close(edit self, direction: Direction) {
  has_one = @closures.any(((_, until)) => @now < until)
  if not is_platform(@inspector) or has_one or @closures.size == 3 { return }
  spot = next_to(@inspector, direction) else return
  @act(:telephone)
  if not @is_over() { @closures.push((spot, @now + 30)) }
}

// Returns false if there's no track that way, or a tram is on it.
pub fn Model.walk(edit self, direction: Direction) -> Bool {
  next = next_to(@inspector, direction) else return false
  if not is_shelter(next) and @trams.any(tram => tram.spot() == next) { return false }
  @inspector = next
  if is_platform(next) {
    @closures = @closures.map(((spot, until)) => (spot, min(until, @now)))
  }

  @pass_minute()
  true
}

pub fn direction_to(from: Int, goal: Int) -> Direction? {
  Direction.all.first_where(direction => {
    next_to(from, direction) is some(next) and steps_between(next, goal) < steps_between(from, goal)
  })
}

// She stops short if a tram is in her way.
pub fn Model.walk_to(edit self, goal: Int) {
  while direction_to(@inspector, goal) is some(direction) {
    if not @walk(direction) { return }
  }
}

// Moves each tram a step at a time.
pub fn Model.pass_minute(edit self) {
  earlier = copy self
  is_on_track = not is_shelter(@inspector)
  if not is_on_track { @paid_for = [] }
  for i in 0..@trams.size {
    if @trams[i].steps == 72 or @now < @trams[i].ready_at { continue }

    ahead = @trams[i].spot_after(@trams[i].steps + 1)
    is_taken = earlier.occupant(ahead) is not none or @occupant(ahead) is not none
    if is_platform(@trams[i].spot()) and (is_taken or @is_closed(ahead)) { continue }

    speed = if @missed.any(stone => share_a_section(stone, ahead)) { 2 } else { 3 }
    edit tram = @trams[i]
    for _ in 0..speed {
      if is_on_track and tram.spot_after(tram.steps + 1) == @inspector {
        if not @paid_for.has(tram.plan.trip.heading) {
          @fines += 1
          @paid_for.push(tram.plan.trip.heading)
        }

        break
      }

      tram.steps += 1
      if tram.steps == 72 { break }
      if is_platform(tram.spot()) {
        stop = tram.steps / 18
        tram.ready_at = max(@now + 1, tram.printed_time(stop)) + tram.plan.delays[stop]
        break
      }
    }
  }

  @now += 1
}
