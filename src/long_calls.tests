// A call that's too long for the journal's rows, and how Enter puts it away and brings it back.
import ./helpers { shift_from_depot, tram }
import ./outing { after_each_action }
import ./sitting {
  Sitting, bottom_line, close_east, down, first_journal_row, journal_rows, left, long_call,
}
import ./week { Day }

test "a long call covers the panels until her next action" {
  trams = List.filled(9, tram(:eastbound, 16))
  screen = Sitting.with_trams(trams).press("t")
  expect screen.contains("Depot here")
    and screen.contains("No. 9")
    and not screen.contains("SHELTER")
  expect Sitting.with_trams(trams).press("tw").contains("SHELTER")
}

test "a call about all of Friday's trams is shown in full on the smallest screen" {
  screen = Sitting.with_trams(List.filled(16, tram(:eastbound, 16))).press("t")
  expect screen.count("for Summit is at Depot until 6:16, on time.") == 16
  expect screen.contains("Monday 6:02") and screen.contains("Depot here")
}

test "a closure and a report of all of Friday's trams are shown in full on the smallest screen" {
  screen = Sitting.with_trams(List.filled(16, tram(:eastbound, 0))).press(close_east)
  expect screen.contains("6:01  No. 1 rings its bell") and screen.contains("No. 1 is still in it.")
  expect screen.count("for Summit is at Depot, waiting for your closure to end.") == 15
}

test "Enter puts a long call away and brings it back, until her next action" {
  var game = Sitting.new()
  call = game.press(long_call)
  expect call.contains("8:33  Depot here.") and call.count("          No. ") == 8
  expect not call.contains("SHELTER")

  panels = game.press("\r")
  expect panels.contains("SHELTER") and panels.contains("TO PASS HERE")
  expect panels.contains("→ alcove    6 steps  not sure of it") and panels.contains("Monday 8:33")
  expect bottom_line(call) == "Enter puts the call away."
  expect bottom_line(panels) == "Enter brings the call back."
  expect game.press("\r") == call

  ordinary = game.press("\rw")
  expect ordinary.contains("Monday 8:34") and bottom_line(ordinary).starts_with("←→↓ walk")
  expect game.press("\r") == ordinary
}

test "a refused key doesn't bring a call back, and its reason leaves room for the hint" {
  var game = Sitting.new()
  call = game.press(long_call + down)
  expect bottom_line(call) == "There's only fog that way. Enter puts the call away."

  panels = game.press("\r" + down)
  expect panels.contains("SHELTER")
  expect bottom_line(panels) == "There's only fog that way. Enter brings the call back."
}

test "a call stays put away behind a leaflet, a question or a small window" {
  var game = Sitting.new()
  panels = game.press(long_call + "\r")
  expect game.press(each("?\r", "\t\r", "c\rn", "q\rn")) == panels

  _ = game.resize((60, 20))
  _ = game.press("\r")
  expect game.resize((80, 24)) == panels
}

test "a long call stays put away if she thinks better of a closure, and a new one starts in full" {
  var game = Sitting.new()
  panels = game.press(long_call + "\r")
  expect game.press("bn") == panels
  expect bottom_line(game.press("b" + left))
    == "There's only fog that way. Enter brings the call back."

  call = game.press(close_east)
  expect call.contains("is closed until 9:05.") and bottom_line(call) == "Enter puts the call away."
}

test "Enter does nothing to a call that fits, which is then in full if the window shrinks" {
  var game = Sitting.new()
  call = game.press(long_call)
  roomy = game.resize((80, 40))
  expect game.press("\r") == roomy and game.resize((80, 24)) == call
}

test "after a long call that ends the shift, Enter goes to the payslip" {
  trams = List.filled(9, tram(:eastbound, 240))
  keys = "w".repeat(236) + "t\rt"
  screen = Sitting.with_trams(trams).press(keys)
  expect not screen.contains("SHELTER") and bottom_line(screen).contains("the shift is over")
  expect Sitting.with_trams(trams).press(keys + "\r").contains("PAYSLIP")
}

fn above_journal(screen: Str) -> Text { screen.lines()[..first_journal_row].join("\n") }

// Checks the screen against one that's too tall for anything to be covered. It leaves any long call
// put away.
fn expect_panels_within_reach(edit game: Sitting, rows: Int) {
  tall = game.resize((80, 60))
  first = game.resize((80, rows))
  if above_journal(first) == above_journal(tall) {
    expect not bottom_line(first).contains("call") and game.press("\r") == first
    return
  }

  expect first.contains("Depot here.") and bottom_line(first) == "Enter puts the call away."
  for round in 0..2 {
    // The header is among these rows, so this also checks the time and her pay.
    away = game.press("\r")
    expect above_journal(away) == above_journal(tall)
    expect bottom_line(away) == "Enter brings the call back."

    written = journal_rows(tall).filter(line => not line.is_blank())
    expect journal_rows(away) == written.last_items(rows - 1 - first_journal_row)
    if round == 0 { expect game.press("\r") == first }
  }
}

test "whatever hides any of the picture or the panels, Enter shows them whole for nothing" {
  after_each_action(each(Day.all), (out, _) => {
    if out.shift.is_over() { return }
    var game = Sitting.on_duty(out.shift)
    expect_panels_within_reach(edit game, 24)
  })
}

test "calls of every length start in full and can be put away, at any height of window" {
  rows = each(24, 25, 30)
  trams = List.filled_by(16, i => tram(:eastbound, 20 + 2 * i, [60; 4]))
  var game = Sitting.on_duty(shift_from_depot(trams), size: (80, rows))
  for _ in 0..trams.size + 2 {
    _ = game.press("t")
    expect_panels_within_reach(edit game, rows)
  }
}
