// Whole weeks, played by simple players who know only what the screen shows. These keep the game
// balanced: care has to pay, and so do the rails and the telephone.
import ./app { App }
import ./masonry { all_stones, tap_reach }
import ./shift { Action, Shift }
import ./sitting { Sitting, top_line }
import ./viaduct { Direction, Place, Stop, junction_step }
import ./week { Payslip, Week }

type Player =
  | reckless     // ignores the trams
  | by_the_book  // keeps to the ticks, but never listens or telephones
  | attentive    // keeps to the ticks, and asks when there isn't one

// Returns the stones in the order that she'll come to them: her own arm, and then the other two.
fn route_from(start: Stop) -> List<Place> {
  all_stones().sorted_by(stone => {
    arm = if stone.step < junction_step {
      Stop.depot
    } else if stone.line == :high {
      Stop.summit
    } else {
      Stop.quarry
    }

    (arm != start, Int(arm), start.place().distance(stone))
  })
}

// Returns where to tap next, or none if every stone is settled.
fn next_tap(today: Shift, route: [Place]) -> Place? {
  if route.first_where(stone => today.masonry.mark(stone) == :suspect) is some(suspect) {
    return suspect
  }

  first = try route.find_where(stone => today.masonry.mark(stone) == :untested)
  route[first..].last_where(
    stone => stone.distance(route[first]) <= tap_reach and stone.line == route[first].line
  )
}

fn step_toward(from: Place, to: Place) -> Direction {
  Direction.all.first_where(direction => {
    from.neighbor(direction) is some(next) and next.distance(to) < from.distance(to)
  }) else panic("the viaduct is all joined up")
}

// Returns whether a safe shelter is left after this action.
fn is_prudent(today: Shift, action: Action, goal: Place) -> Bool {
  shelters = today.shelters()
  :walk(direction) = action
    else return today.place.is_shelter() or shelters.any(shelter => (shelter.spare else 0) > 0)

  next = today.place.neighbor(direction)
  ahead = shelters.first_where(shelter => shelter.way.rest().start() == next) else return false

  // There's no use in setting out for a stone without the time to tap it.
  spare = ahead.spare else return false
  spare > 0 or today.place.distance(goal) >= ahead.way.steps()
}

fn choose(player: Player, today: Shift, goal: Place, last: Action) -> Action {
  wanted: Action = if today.place == goal { :tap } else { :walk(step_toward(today.place, goal)) }
  if player == :reckless or is_prudent(today, wanted, goal) { return wanted }
  if player == :attentive
      and is_prudent(today, :listen, goal)
      and last is not (:listen | :telephone) {
    if today.place.is_stop() and last is :walk(_) { return :telephone }
    if last is :walk(_) or today.place.is_shelter() { return :listen }
  }

  if today.place.is_shelter() { :wait } else { :take_shelter }
}

fn play_shift(player: Player, edit today: Shift, start: Stop) {
  route = route_from(start)
  var last = Action.wait
  while not today.is_over() and next_tap(today, route) is some(goal) {
    last = choose(player, today, goal, last)
    today.act(last) catch :tram_in_the_way { back_away(edit today, last) }
  }
}

// A reckless player who has met a tram head on has to go back to a shelter, and let it by.
fn back_away(edit today: Shift, blocked: Action) {
  away: Direction = if blocked == :walk(:west) { :east } else { :west }
  while not today.place.is_shelter() and not today.is_over() { today.act(:walk(away)) }
  if not today.is_over() { today.act(:wait) }
}

fn play_week(player: Player, seed: u32) -> List<Payslip> {
  var current = Week.new(seed)
  loop {
    play_shift(player, edit current.shift, current.day.start)
    current = current.next_day() else return current.payslips()
  }
}

fn pay_for_five_weeks(player: Player) -> Int {
  [1, 2, 3, 4, 5].sum(seed => play_week(player, u32(seed)).sum(payslip => payslip.total()))
}

test "a player who keeps to the ticks is never fined" {
  payslips = play_week(each(Player.by_the_book, Player.attentive), u32(each(0..4)))
  expect payslips.all(payslip => payslip.fine_count == 0)
}

test "ignoring the trams ends in debt, and the rails and the telephone earn their minutes" {
  expect pay_for_five_weeks(:reckless) < 0
  expect pay_for_five_weeks(:attentive) > pay_for_five_weeks(:by_the_book) + 5 * 25
}

test "an attentive player can sound the whole viaduct on a Monday" {
  var current = Week.new(1)
  play_shift(:attentive, edit current.shift, current.day.start)
  expect current.shift.masonry.tested_count() == 102 and current.shift.masonry.loose.is_empty()
}

test "the header has room for all of a reckless player's debt" {
  var state = App { ..App.new(6), page: :on_duty }
  loop {
    // A Tuesday of pacing the track and tapping nothing makes each of Wednesday's numbers long.
    if state.week.day == :tuesday {
      for turn in 0..240 {
        state.act(:walk(if turn % 16 < 8 { :west } else { :east }))
      }
    } else {
      play_shift(:reckless, edit state.week.shift, state.week.day.start)
    }

    while not state.week.shift.is_over() { state.act(:wait) }
    expect top_line(Sitting.of(state).screen()).words().last() == "{state.week.total_pay()}"
    state.week = state.week.next_day() else break
  }
}
