import ./app { App }
import ./helpers { repeat, shift_from_depot, tram }
import ./model { Model }
import ./railway { Railway }
import ./sitting { Sitting, unwrapped }
import ./timetable { Trip }

// Returns a Monday on which she has chalked one of two loose stones, and stopped a tram.
fn poor_monday() -> Week {
  var week = Week.new(1)
  week.shift = shift_from_depot([tram(:eastbound, 16)], [Place.on(:high, 3), Place.on(:low, 40)])
  repeat(edit week.shift, :walk(:east), 3)
  repeat(edit week.shift, :tap, 20)
  week
}

fn minutes_to_run(trip: Trip) -> Int {
  var truth = Railway.new([Tram.new(trip, [0; 4])])
  while truth.trams[0].progress < 54 { truth.advance(none) }
  truth.now - trip.start
}

test "she's paid for fast sections and for stones, and fined for stopping a tram" {
  expect Week.new(1).total_pay() == 30
  expect poor_monday().total_pay() == 30 + 4 - 12
}

test "fines can take a day's pay below nothing" {
  expect Payslip { day: :monday, fast_sections: 6, stones_found: 0, fine_count: 3 }.total() == -6
}

// Returns a week whose earlier pay, with today's wage of 30, comes to `crowns`.
fn week_paying(crowns: Int) -> Week {
  earned = crowns - 30 + 12 * 10
  fast_sections = earned % 4
  stones_found = (earned - 5 * fast_sections) / 4
  slip = Payslip { day: :monday, fast_sections, stones_found, fine_count: 10 }
  Week { ..Week.new(1), earlier_payslips: [slip] }
}

test "the verdict on the last page goes by the week's pay" {
  verdicts: List<(List<Int>, Str)> = [
    ([286], "Flawless."),
    ([285, 270], "You're made Chief Inspector"),
    ([269, 240], "A sound week's work."),
    ([239, 180], "The viaduct is still standing"),
    ([179, 0], "The company wonders"),
    ([-1], "You owe the company money."),
  ]

  for (amounts, verdict) in verdicts {
    for crowns in amounts {
      screen = Sitting.of(App { seed: 1, week: week_paying(crowns), page: :end_of_week }).screen()
      expect unwrapped(screen).contains("Crowns for the week {crowns} {verdict}")
    }
  }
}

test "a missed stone is still loose tomorrow, and its section earns nothing" {
  tuesday = poor_monday().next_day() else panic("Tuesday follows Monday")
  expect tuesday.slow_sections == [:junction_kiln]
  expect tuesday.shift.masonry.loose.has(Place.on(:low, 40))
    and tuesday.shift.masonry.loose.size == 7
  expect tuesday.payslip().wage() == 25 and tuesday.total_pay() == 22 + 25
}

test "a missed stone slows the trams that cross it tomorrow, and no others" {
  tuesday = poor_monday().next_day() else panic("Tuesday follows Monday")
  trips = tuesday.shift.reckoning.trams
    .map(known => known.trip)
    .filter(trip => trip.heading == :eastbound)
  expect trips.any(trip => trip.line == :low) and trips.any(trip => trip.line == :high)
  for trip in trips {
    expect minutes_to_run(trip) == if trip.line == :low { 25 } else { 22 }
  }
}

test "if she never taps, the slow orders build up on each day's trams" (seed: u32) {
  var today = Week.new(seed)
  while today.next_day() is some(tomorrow) {
    for known in tomorrow.shift.reckoning.trams {
      trams = [Tram.new(Trip { ..known.trip, start: timetable.shift_start }, [0; 4])]
      var truth = Railway.new(trams)
      var plain = Model.new(trams, Stop.depot.place(), today.shift.masonry.loose)
      while plain.trams[0].steps < 72 {
        truth.advance(none)
        plain.pass_minute()
        expect truth.trams[0].progress == plain.trams[0].steps
      }
    }

    today = tomorrow
  }
}

test "a week has five days, and no stone comes loose twice over" (seed: u32) {
  var week = Week.new(seed)
  while week.next_day() is some(tomorrow) { week = tomorrow }
  expect week.payslips().map(payslip => payslip.day) == Day.all
  expect Set.of(week.shift.masonry.loose).size == 34 and week.shift.masonry.loose.size == 34
}

// Returns tomorrow, as it would be if today had ended with just these stones unfound.
fn after_missing(today: Week, missed: [Place]) -> Week? {
  Week { ..today, shift: shift_from_depot([], missed) }.next_day()
}

test "a stone that she misses on Monday doesn't move Tuesday's" {
  missed = Place.on(:high, 5)
  tidy = after_missing(Week.new(1), []) else panic("Tuesday follows Monday")
  careless = after_missing(Week.new(1), [missed]) else panic("Tuesday follows Monday")
  expect careless.shift.masonry.loose == [missed] + tidy.shift.masonry.loose
}

// Returns all that was drawn for the day's trams. Their speeds depend on her work.
fn traffic(today: Week) -> List<Trip> {
  today.shift.reckoning.trams.map(known => Trip { ..known.trip, is_slow: [false; 4] })
}

test "a seed gives the same trams and loosens the same stones, whatever she misses" (seed: u32) {
  var tidy = Week.new(seed), careless = Week.new(seed), luck = random.new(seed)
  while after_missing(tidy, []) is some(tomorrow) {
    missed = careless.shift.masonry.loose.filter(_ => luck.chance(0.7))
    tidy = tomorrow
    careless = after_missing(careless, missed) else panic("the weeks are as long as each other")

    loose = Set.of(careless.shift.masonry.loose)
    expect loose.has_all(Set.of(missed + tidy.shift.masonry.loose))
    expect loose.size == missed.size + tidy.day.new_loose_stones
    expect traffic(careless) == traffic(tidy)
  }
}
