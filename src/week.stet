// Five shifts in a row: each day's weather and traffic, her pay, and what one day leaves the next.
import random { Rng }
import ./masonry { all_stones }
import ./railway { Delay, Tram }
import ./shift { Shift }
import ./timetable { TripCount, plan_trips }
import ./viaduct { Place, Section, Stop }

pub table Day | title: Str | start: Stop | visibility: Int | trips_each_way: TripCount
    | worst_delay: Delay | new_loose_stones: Size {
  monday    | "Monday"    | :depot  | 5 | 6 | 6  | 6
  tuesday   | "Tuesday"   | :quarry | 4 | 6 | 9  | 6
  wednesday | "Wednesday" | :summit | 3 | 7 | 12 | 7
  thursday  | "Thursday"  | :depot  | 3 | 7 | 14 | 7
  friday    | "Friday"    | :quarry | 2 | 8 | 16 | 8
}

// Pay is in crowns.
pub const wage_per_fast_section = 5
pub const bounty_per_stone = 4
pub const crowns_per_fine = 12

pub data Payslip {
  day: Day,
  fast_sections: Size,  // those that had no slow order
  stones_found: Size,
  fine_count: Size,  // one fine can cover several trams that go the same way
}

pub fn Payslip.wage(self) -> Int { wage_per_fast_section * @fast_sections }

pub fn Payslip.bounty(self) -> Int { bounty_per_stone * @stones_found }

pub fn Payslip.fines(self) -> Int { crowns_per_fine * @fine_count }

// This can be negative, so that there's never a day on which stopping a tram is free.
pub fn Payslip.total(self) -> Int { @wage() + @bounty() - @fines() }

pub type Week {
  rng: Rng,
  pub readonly day: Day,
  pub readonly slow_sections: List<Section>,
  pub readonly earlier_payslips: List<Payslip>,
  pub shift: Shift,
}

// Whether all of the day's trams are there, and go slowly under its slow orders and nowhere else.
pub spec fn Week.keeps_slow_orders(self) -> Bool {
  trams = @shift.truth().trams
  trams.size == 2 * @day.trips_each_way
    and every tram in trams { tram.trip.is_slow_just_in(@slow_sections) }
}

spec fn Week.has_every_closure(self) -> Bool {
  @shift.closures_left() == 3 and @shift.closure() is none
}

pub fn Week.new(seed: u32) -> Week {
  claim result.slow_sections.is_empty() and result.keeps_slow_orders()
  claim result.has_every_closure()

  start_day(random.new(seed), :monday, [], [])
}

// `missed` has the loose stones that yesterday left unfound. They're still there to be found.
fn start_day(take source: Rng, day: Day, missed: [Place], earlier_payslips: [Payslip]) -> Week {
  claim result.slow_sections == sections_with(missed)
  claim result.keeps_slow_orders()
  claim every stone in missed { result.shift.masonry.loose.has(stone) }

  var rng = source
  slow_sections = sections_with(missed)
  trips = plan_trips(edit rng, day.trips_each_way, slow_sections)
  trams = trips.map(trip => Tram.running_late(trip, day.worst_delay, edit rng))
  loosened = loosen_stones(edit rng, day.new_loose_stones, missed)
  shift = Shift.new(trams, missed + loosened, day.start, day.visibility)
  Week { rng, day, slow_sections, earlier_payslips, shift }
}

// Returns `count` stones that weren't loose yet. The draw from `rng` ignores `missed`, so that a
// seed gives the same week however she plays, and a copy of it replaces any that are loose already.
fn loosen_stones(edit rng: Rng, count: Size, missed: [Place]) -> List<Place> {
  drawn = rng.sample(all_stones(), count).filter(stone => not missed.has(stone))
  others = all_stones().filter(stone => not missed.has(stone) and not drawn.has(stone))
  var spare_rng = copy rng
  drawn + spare_rng.sample(others, count - drawn.size)
}

pub fn sections_with(stones: [Place]) -> List<Section> {
  claim every section: Section {
    result.has(section) == any stone in stones { stone.section() == section }
  }

  Section.all.filter(section => stones.any(stone => stone.section() == section))
}

// Returns today's pay so far.
pub fn Week.payslip(self) -> Payslip {
  claim result.fine_count == @shift.fine_count

  Payslip {
    day: @day,
    fast_sections: Section.all.count(section => not @slow_sections.has(section)),
    stones_found: @shift.masonry.chalked.size,
    fine_count: @shift.fine_count,
  }
}

pub fn Week.payslips(self) -> List<Payslip> { @earlier_payslips + [@payslip()] }

pub fn Week.total_pay(self) -> Int {
  // Each of today's fines takes 12 crowns off what she has earned, however little that is.
  spec earlier = @earlier_payslips.sum(payslip => payslip.total())
  claim result == earlier + @payslip().wage() + @payslip().bounty() - 12 * @shift.fine_count

  @payslips().sum(payslip => payslip.total())
}

// Returns the week as it is tomorrow morning, or none after Friday.
pub fn Week.next_day(self) -> Week? {
  claim (result is none) == (@day == :friday)

  // Tomorrow's slow orders are for just those sections where she missed a stone.
  claim if result is some(tomorrow) {
    every section: Section {
      tomorrow.slow_sections.has(section)
        == any stone in @shift.masonry.loose { stone.section() == section }
    }
  }

  // And those orders set the speed of tomorrow's trams.
  claim if result is some(tomorrow) { tomorrow.keeps_slow_orders() }

  // Closures aren't carried over, whether they're used or not.
  claim if result is some(tomorrow) { tomorrow.has_every_closure() }

  // Today's fines are neither forgiven nor charged again.
  claim if result is some(tomorrow) {
    tomorrow.earlier_payslips == @earlier_payslips + [@payslip()] and tomorrow.shift.fine_count == 0
  }

  day = try Day.all.get(Int(@day) + 1)
  start_day(@rng, day, @shift.masonry.loose, @payslips())
}
