import random { Rng }
import ./helpers { late_trams, repeat, shift_from_depot, tram }
import ./model { Model, direction_to, spot_of }
import ./outing { Outing }
import ./timetable { shift_start }
import ./week { Day, Week }

fn events(today: Shift) -> List<Event> { today.journal.map(entry => entry.event) }

test "a step takes a minute, and a step into the fog takes none" {
  var today = shift_from_depot([])
  expect today.act(:walk(:west)) fails :no_track
  repeat(edit today, :walk(:east), 5)
  expect today.place.step == 5 and today.now() == shift_start + 5
}

test "a tram passes her in an alcove" {
  var today = shift_from_depot([tram(:eastbound, 16)])
  repeat(edit today, :walk(:east), 6)
  repeat(edit today, :wait, 20)
  expect events(today) == [:tram_passed(0)] and today.fine_count == 0
}

test "on open track she stops a tram, which counts once however long it follows her" {
  var today = shift_from_depot([tram(:eastbound, 16)])
  repeat(edit today, :walk(:east), 8)
  repeat(edit today, :wait, 20)
  expect today.act(:walk(:west)) fails :tram_in_the_way
  repeat(edit today, :walk(:east), 4)
  expect events(today) == [:tram_forced_to_stop(0), :tram_passed(0)] and today.fine_count == 1
}

test "stepping out in front of the same tram again is another fine" {
  var today = shift_from_depot([tram(:eastbound, 16)])
  repeat(edit today, :walk(:east), 17)
  repeat(edit today, :wait, 10)
  today.act(:walk(:east))
  expect today.fine_count == 1
  today.act(:walk(:east))
  expect today.fine_count == 2
}

test "keeping a tram at its stop is a fine, but only once it could have left" {
  var today = shift_from_depot([tram(:eastbound, 16, [4, 0, 0, 0])])
  today.act(:walk(:east))
  repeat(edit today, :wait, 19)
  expect today.fine_count == 0
  repeat(edit today, :wait, each(1, 30))
  expect today.fine_count == 1
}

test "a tram that she keeps at a stop is still one fine after another takes its section" {
  var today = shift_from_depot([tram(:eastbound, 16), tram(:westbound, 0)])
  today.act(:walk(:east))
  repeat(edit today, :wait, 60)
  expect events(today) == [:tram_forced_to_stop(0), :tram_forced_to_stop(1)]
  expect today.fine_count == 2
}

test "she pays once for a queue of trams, whether or not the first has left its stop" {
  var today = shift_from_depot([tram(:eastbound, 16), tram(:eastbound, 32)])
  repeat(edit today, :walk(:east), each(1, 2))
  repeat(edit today, :wait, 60)
  expect today.fine_count == 1 and events(today) == [:tram_forced_to_stop(0)]
}

test "it's still one fine if the tram that follows her out isn't the one that she kept" {
  // No. 1 is ready just as she takes her second step, and gets the section ahead of No. 2.
  var today = shift_from_depot([tram(:eastbound, 0, [20, 0, 0, 0]), tram(:eastbound, 16)])
  today.act(:walk(:east))
  repeat(edit today, :wait, 19)
  repeat(edit today, :walk(:east), 3)
  expect today.railway.trams.map(moving => moving.progress) == [3, 0]
  expect today.fine_count == 1 and events(today) == [:tram_forced_to_stop(1)]
}

test "she can take shelter at the last safe moment, but no later" {
  var today = shift_from_depot([tram(:eastbound, 16)])
  expect today.act(:take_shelter) fails :already_sheltered
  repeat(edit today, :walk(:east), 8)
  repeat(edit today, :wait, 7)

  var dawdled = copy today
  dawdled.act(:wait)
  expect dawdled.act(:take_shelter) fails :no_safe_shelter

  today.act(:take_shelter)
  expect today.place.step == 6 and today.now() == shift_start + 17 and today.fine_count == 0
}

test "out of sight of the signals, the fog hides a tram until it's close" {
  var today = shift_from_depot([tram(:westbound, 32)])
  repeat(edit today, :walk(:east), 28)
  repeat(edit today, :wait, 21)
  expect today.reckoning.trams[0].certain() is none
  today.act(:wait)
  expect today.reckoning.trams[0].certain() == 42
}

test "if she sees a signal turn red, she knows just where the tram is" {
  var today = shift_from_depot([tram(:westbound, 0)])
  repeat(edit today, :wait, 24)
  expect today.reckoning.trams[0].certain() is none
  today.act(:wait)
  expect today.reckoning.trams[0].certain() == 57
}

test "nothing can be done after ten o'clock" {
  var today = shift_from_depot([])
  repeat(edit today, :wait, 240)
  expect today.is_over()
  expect today.act(:wait) fails :shift_over
}

test "still rails make it safe to go on when a tram is overdue" {
  var today = shift_from_depot([tram(:westbound, 0, [60, 0, 0, 0])])
  repeat(edit today, :walk(:east), 25)
  repeat(edit today, :wait, 10)
  expect not today.shelters()[0].is_safe()
  today.act(:listen)
  expect today.shelters()[0].way.to == 28 and today.shelters()[0].spare == 2
}

test "a call takes two minutes, and news of a delay gives her longer" {
  var today = shift_from_depot([tram(:eastbound, 0, [20, 0, 0, 0])])
  expect not today.shelters()[0].is_safe()
  today.act(:telephone)
  expect today.now() == shift_start + 2 and today.shelters()[0].spare == 13
  today.act(:walk(:east))
  expect today.act(:telephone) fails :no_telephone
}

test "a call in the last minute doesn't run past the end of the shift" {
  var today = shift_from_depot([])
  repeat(edit today, :wait, 239)
  today.act(:telephone)
  expect today.now() == shift_end
}

test "an arrow closes the section that it would walk her into, or costs nothing if there's none" {
  (start, direction) = (each(Stop.all), each(Direction.all))
  var today = Shift.new([], [], start, 3)
  if model.next_to(spot_of(start.place()), direction) is none {
    expect today.act(:close(direction)) fails :no_track
    expect today.now() == shift_start and today.closures_left() == 3
    return
  }

  today.act(:close(direction))
  today.act(:walk(direction))
  expect today.closure() is some(closed) and closed.section == today.place.section()
  expect today.closure()?.until == shift_start + 32 and today.closures_left() == 2
}

test "a closure is refused for the first reason that applies" {
  var today = shift_from_depot([])
  for _ in 0..2 {
    today.act(:close(:east))
    repeat(edit today, :wait, 30)
  }

  today.act(:close(:east))
  expect today.act(:close(:west)) fails :already_closed
  today.act(:walk(:east))
  expect today.act(:close(:west)) fails :no_telephone
  today.act(:walk(:west))
  expect today.act(:close(:west)) fails :no_closures_left
  today.act(:walk(:east))
  while not today.is_over() { today.act(:wait) }
  expect today.act(:close(:west)) fails :shift_over
}

test "nothing that she does on the platform where she called ends the closure early" {
  var today = shift_from_depot([tram(:eastbound, 16)])
  today.act(:close(:east))
  action = each(Action.wait, Action.tap, Action.listen, Action.telephone)
  while today.closure() is not none { today.act(action) }
  expect today.now() == shift_start + 32 and today.railway.trams[0].progress == 0
}

test "s ends a closure if it takes her to a platform, but not to an alcove" {
  var today = shift_from_depot([tram(:eastbound, 2)])
  today.act(:close(:east))
  repeat(edit today, :walk(:east), 4)
  today.act(:take_shelter)
  expect today.place.step == 6 and today.closure() is not none

  repeat(edit today, :walk(:west), 4)
  today.act(:take_shelter)
  expect events(today)[2..] == [:section_reopened(:depot_mill), :tram_left_platform(0)]
  expect today.closure() is none and today.fine_count == 0
}

test "a section reopens once, even if she steps onto a platform just as its time is up" {
  var today = shift_from_depot([tram(:eastbound, 16)])
  today.act(:close(:east))
  today.act(:walk(:east))
  repeat(edit today, :wait, each(27, 28, 29))
  today.act(:walk(:west))
  expect events(today)[2..] == [:section_reopened(:depot_mill), :tram_left_platform(0)]
}

test "she's fined for stopping a tram that was in the section when it was closed" {
  var today = shift_from_depot([tram(:westbound, 0)])
  repeat(edit today, :wait, 23)
  today.act(:close(:east))
  today.act(:walk(:east))
  repeat(edit today, :wait, 4)
  expect events(today)[0] is :section_closed(_, some(0)) and today.fine_count == 1
}

test "a closure may run past ten, but a call that ends at ten closes nothing" {
  var today = shift_from_depot([])
  minutes = each(237, 238, 239)
  repeat(edit today, :wait, minutes)
  today.act(:close(:east))
  if minutes == 237 {
    expect today.closure()?.until == shift_end + 29
  } else {
    expect today.closure() is none and today.closures_left() == 3
    expect today.is_over() and events(today) == [:telephoned([])]
  }
}

// The tests below wander through real days, and check the brief's rules from its own words. They
// use plain step counts, and none of the helpers that the claims rely on.

// Returns a day of a real week, in which she has tapped nothing so far.
fn real_outing(seed: u32, day: Day) -> Outing {
  var current = Week.new(seed), missed = List<Place>()
  while current.day != day {
    missed = current.shift.masonry.loose
    current = current.next_day() else panic("there's a day after this")
  }

  trams = current.shift.railway.trams
  Outing.of(current.shift, trams, missed, random.new(seed), has_closures: true)
}

// Returns a key for the section at a step, such as "low 3", or none at a stop.
fn section_key(is_low: Bool, step: Int) -> Text? {
  if step % 18 == 0 { return none }
  "{if is_low and step > 36 { "low" } else { "high" }} {step / 18}"
}

fn occupied_sections(today: Shift) -> List<Text> {
  today.railway.trams.filter_map(moving => {
    step = if moving.trip.heading == :eastbound { moving.progress } else { 72 - moving.progress }
    section_key(moving.trip.line == :low, step)
  })
}

test "trams keep to the rules and signals tell the truth, whatever she does" (seed: u32, day: Day) {
  var whole_day = real_outing(seed, day)
  whole_day.play((out, _) => {
    today = out.shift
    occupied = occupied_sections(today)
    expect Set.of(occupied).size == occupied.size
    for moving in today.railway.trams {
      stops_left = (moving.progress + 17) / 18
      expect stops_left == 0 or today.now() > moving.trip.start + 8 * (stops_left - 1)
    }

    for signal in today.signals() {
      key = section_key(signal.post.line == :low, signal.post.step)
      expect (signal.aspect == :occupied) == occupied.any(other => other == key)
    }
  })

  expect whole_day.shift.fine_count
    == events(whole_day.shift).count(event => event is :tram_forced_to_stop(_))
}

test "she's sure of the place of any tram that the journal has just named" (
  seed: u32,
  start: Stop,
) {
  // Friday has the thickest fog, and with no slow orders its trams are soonest lost in it.
  var rng = random.new(seed)
  trams = late_trams(edit rng, Day.friday.trips_each_way, Day.friday.worst_delay)
  morning = Shift.new(trams, [], start, Day.friday.visibility)
  Outing.of(morning, trams, [], rng, has_closures: true).play((out, _) => {
    today = out.shift
    for entry in today.journal[today.first_new_entry..] {
      if entry.time == today.now()
          and entry.event is :tram_passed(i) | :tram_left_platform(i) | :tram_forced_to_stop(i) {
        expect today.reckoning.trams[i].certain() == today.railway.trams[i].progress
      }
    }
  })
}

// Waits for all of the spare time, and then walks to the shelter with the arrow keys.
fn cut_it_fine(take morning: Shift, way: Way, spare: Size) -> Shift {
  var today = morning
  repeat(edit today, :wait, spare)
  if today.place == Stop.junction.place() and way.end().line == :low { today.act(:walk(:down)) }
  repeat(
    edit today,
    :walk(if way.to < way.from { :west } else { :east }),
    (way.to - today.place.step).abs(),
  )
  today
}

test "she can use up her spare time and still reach any ticked shelter unharmed" (
  seed: u32,
  day: Day,
) {
  var rng = random.new(seed)
  real_outing(seed, day).play((out, _) => {
    today = out.shift
    chosen = rng.choice(today.shelters().filter(found => found.is_safe())) else return
    spare = chosen.spare else panic("it's safe")
    if today.now() + spare + chosen.way.steps() > shift_end { return }

    later = cut_it_fine(today, chosen.way, spare)
    expect later.place == chosen.way.end() and later.fine_count == today.fine_count
  })
}

test "the clock, the trams and her fines agree with a plain model all day" (seed: u32, day: Day) {
  var out = Outing.new(seed, day, has_closures: each(false, true))
  while not out.model.is_over() {
    _ = out.go_on()
    expect (Int(out.shift.now()), spot_of(out.shift.place)) == (out.model.now, out.model.inspector)
    expect out.shift.railway.trams.map(moving => spot_of(moving.place()))
      == out.model.trams.map(moving => moving.spot())
    expect out.shift.fine_count == out.model.fines
    expect out.shift.closures_left() == 3 - out.model.closures.size
  }

  expect out.shift.is_over()
}

// Takes a step, mostly back towards a stop if she has left it, and then stands for a while.
fn loiter(edit rng: Rng, stop: Stop, place: Place) -> List<Action> {
  toward = direction_to(spot_of(place), spot_of(stop.place()))
  step = if toward is some(back) and rng.chance(0.8) { back } else { Direction.all[rng.below(4)] }
  [Action.walk(step)] + List.filled(rng.below(30), Action.wait)
}

test "loitering by a stop as trams queue, she pays and is told once for each direction" (
  seed: u32,
) {
  start = each(Stop.all)
  var rng = random.new(seed)
  trams = late_trams(edit rng, Day.friday.trips_each_way, worst: 60)
  var today = Shift.new(trams, [], start, 3), plain = Model.new(trams, start.place(), [])
  while not today.is_over() {
    for action in loiter(edit rng, start, today.place) {
      if today.is_over() { break }
      plain.act(action)
      today.act(action) catch _ { break }

      named = events(today).filter_map(event => {
        if event is :tram_forced_to_stop(i) { today.trip(i).heading } else { none }
      })

      expect today.fine_count == plain.fines and named.size == plain.fines
      expect named.last_items(plain.paid_for.size) == plain.paid_for
    }
  }
}
