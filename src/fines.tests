// How fines are shown in the header, the journal and the payslip, and explained in the briefing.
import ./app { App }
import ./helpers { shift_from_depot, tram }
import ./sitting { Sitting, left, right, top_line, unwrapped }

test "two trams that she keeps in the same minute are one fine, and one line in the journal" {
  screen = Sitting.with_trams([tram(:eastbound, 0, [16, 0, 0, 0]), tram(:eastbound, 16)])
    .press(right + "w".repeat(20))
  expect top_line(screen).ends_with("Stopped 1   Pay 18")
  expect screen.count("Brakes shriek") == 1 and screen.contains("6:17  Brakes shriek. No. 1")
}

test "a tram from each direction makes two fines, wherever they're shown" {
  trams = [tram(:westbound, 0), tram(:eastbound, 16)]
  keys = right + "w".repeat(239)
  screen = Sitting.with_trams(trams).press(keys)
  expect top_line(screen).ends_with("Stopped 2   Pay 6") and screen.count("Brakes shriek") == 2
  expect Sitting.with_trams(trams)
    .press(keys + "\r")
    .contains("2 trams forced to stop           -24")
  expect Sitting.with_trams(trams)
    .press(keys + "\r\r" + "\rcy\r".repeat(4))
    .contains("Monday     0 found, 2 stopped      6")
}

test "keeping two trams at a stop is one fine, and one from the other way is a second" {
  var game = Sitting.new()
  _ = game.press(right)
  for minute in 2..=240 {
    screen = game.press("w")
    counts = match minute {
      0..=16 => "Stopped 0   Pay 30"
      17..=51 => "Stopped 1   Pay 18"
      else => "Stopped 2   Pay 6"
    }

    expect top_line(screen).ends_with(counts) and not screen.contains("No. 3 has to stop")
    expect minute != 52 or screen.contains("6:52  Brakes shriek. No. 2 has to stop")
  }
}

test "once she has been back on the platform, keeping the next tram is a second fine" {
  screen = Sitting.new().press(right + "w".repeat(16) + left + right + "w".repeat(14))
  expect screen.contains("6:17  Brakes shriek. No. 1")
    and screen.contains("6:33  Brakes shriek. No. 3")
  expect top_line(screen).ends_with("Stopped 2   Pay 6")
}

test "Monday's briefing says that one fine covers two trams that go the same way" {
  briefing = Sitting.of(App.new(3)).screen()
  expect unwrapped(briefing).contains(
    "Forcing a tram to stop costs 12. Until you're next in shelter, that covers every tram going the same way."
  )
  expect unwrapped(briefing.lines()[..23].join(" "))
    .ends_with("You start at Depot, and work from 6:00 to 10:00.")
  expect top_line(Sitting.new().press(right + "w".repeat(32))).ends_with("Stopped 1   Pay 18")
}

// Returns the figure that follows these words in the briefing.
fn quoted(briefing: Str, words: Str) -> Int {
  figure = briefing.cut_text("{words} ").1?.cut(' ').0.trim_suffix(".").to_int()
  figure else panic("the briefing has no figure after {words}")
}

test "a player who goes by the briefing works out her pay exactly" {
  (eastbound, westbound, stones) = (each(0..4), each(0, 1), each(0, 1))
  trams = List.filled(eastbound, tram(:eastbound, 1)) + List.filled(westbound, tram(:westbound, 0))
  var game = Sitting.on_duty(shift_from_depot(trams, List.filled(stones, Place.on(:high, 1))))
  header = top_line(game.press(right + " " + "w".repeat(40)))

  // She'd expect to pay for each tram, unless she's told otherwise.
  briefing = unwrapped(Sitting.of(App.new(3)).screen())
  is_shared = briefing.contains("covers every tram going the same way")
  fines = westbound + if is_shared { min(eastbound, 1) } else { eastbound }
  pay = 6 * quoted(briefing, "full speed earns")
    + stones * quoted(briefing, "find earns")
    - fines * quoted(briefing, "costs")
  expect header.ends_with("Pay {pay}")
}
