// Windows that are larger than the game, or too small for it.
import ./app { Page, Leaving }
import ./sitting {
  Sitting, bottom_line, down, escape, first_journal_row, left, long_call, position_of,
  printable_keys, right, unwrapped, up,
}
import ./timetable { clock_time }

test "in a larger window the game is centered, with the keys on the last row" {
  var game = Sitting.new()
  smallest = game.screen()
  large = game.resize((101, 30))
  expect position_of(large, '@') == (13, 3) and large.lines().size == 30
  expect bottom_line(large) == bottom_line(smallest)
  for row, line in smallest.lines()[..first_journal_row] {
    expect large.lines()[row] == if line.is_empty() { "" } else { " ".repeat(10) + line }
  }
}

test "a window that's too small says so" {
  expect Sitting.with_trams([], size: each((79, 24), (80, 23)))
    .screen()
    .contains("Enlarge the window")
  expect Sitting.with_trams([], size: (40, 10)).press("q").contains("Quit?")
}

test "keys don't play the game while the window is too small, or afterwards" {
  var game = Sitting.new()
  seen = game.press(right.repeat(2))
  _ = game.resize((60, 20))
  message = game.press("w".repeat(15) + "\tc\r")
  expect game.resize((80, 24)) == seen
  expect seen.contains("Monday 6:02") and seen.contains("Stopped 0   Pay 30")
  expect message.contains("Press q to quit.")
}

test "in a window that's too small, she can quit from the help, or leave it open" {
  var game = Sitting.new()
  help = game.press("?")
  _ = game.resize((60, 20))
  expect game.press("xq").contains("Quit?")
  expect not game.press("n").contains("Quit?")
  expect game.resize((80, 24)) == help

  _ = game.resize((60, 20))
  _ = game.press("qy")
  expect game.session.has_quit()
}

// The keys that lead to each page, with and without a leaflet, a refusal or a long call on it.
fn each_way_in() -> Text {
  page =
    each("", right + down, long_call, "w".repeat(240), "cy", "cy\r", "cy\r" + "\rcy\r".repeat(4))

  page + each("", "?", "\t")
}

test "in a window that's too small, no key but q changes anything on any page" {
  var game = Sitting.new()
  seen = game.press(each_way_in())
  printable = printable_keys.filter(key => key != "q")
  for key in printable + ["\r", "\t", left, right, down, up, escape] {
    _ = game.resize(if key < "a" { (79, 24) } else { (80, 23) })
    _ = game.press(key)
    expect game.resize((80, 24)) == seen and not game.session.has_quit()
  }
}

test "in a window that's too small, q quits from any page" {
  var game = Sitting.new()
  _ = game.press(each_way_in())
  _ = game.resize((60, 20))
  asked = game.press("q")
  if game.state.page != :end_of_week {
    expect asked.contains("Quit?") and not game.session.has_quit()
    _ = game.press("y")
  }

  expect game.session.has_quit()
}

test "a question is still on show when the window shrinks, and answering takes no time or pay" {
  var game = Sitting.new()
  _ = game.press("wc")
  expect unwrapped(game.resize(each((60, 20), (40, 2), (200, 1))))
    .contains(Leaving.clock_off.prompt)

  // The y after a q is an answer to "Quit?", and mustn't clock her off.
  (keys, page) = each(("y", Page.payslip), ("n", Page.on_duty), ("qy", Page.on_duty))
  _ = game.press(keys)
  expect game.state.page == page and game.state.question is none
  expect game.session.has_quit() == (keys == "qy")
  expect clock_time(game.state.week.shift.now()) == "6:01" and game.state.week.total_pay() == 30
}

test "in a window that's too small, q takes the place of the question of which way" {
  var game = Sitting.new()
  _ = game.press("b")
  _ = game.resize((60, 20))
  expect game.press("q").contains("Quit?")
  _ = game.resize((80, 24))
  expect game.press(right + "n") == Sitting.new().screen()
}

test "a window that's too narrow still shows how to answer a question" {
  var game = Sitting.new()
  _ = game.press("c")
  expect game.resize((40, 10)).contains("(y/n)")
}

test "a screen of any size can be drawn" (columns: u8, rows: u8) {
  _ = Sitting.with_trams([], size: (Int(columns), Int(rows))).screen()
}
