// What SHELTER and TO PASS HERE show.
import ./helpers { tram }
import ./outing { after_each_action }
import ./sitting { Sitting, high_line, left, panel_rows, right }
import ./week { Day }

test "each alcove is marked, and the panel counts down her time to spare" {
  trams = [tram(:eastbound, 16)]
  expect Sitting.with_trams(trams)
    .press(right.repeat(8))
    .contains("← alcove    2 steps  safe, 7 to spare")

  screen = Sitting.with_trams(trams).press(right.repeat(8) + "w".repeat(7))
  expect screen.contains("← alcove    2 steps  safe, go NOW")
  expect screen.contains("→ alcove    4 steps  safe, go NOW")
  expect high_line(screen, :marks).starts_with(" Depot   ✓     ✓")

  too_late = Sitting.with_trams(trams).press(right.repeat(8) + "w".repeat(8))
  expect high_line(too_late, :marks).starts_with(" Depot   ×     ×")
    and not too_late.contains("safe")
}

test "the panel lists the trams that may yet pass her, soonest first" {
  trams = [tram(:westbound, 0), tram(:eastbound, 16)]
  rows = panel_rows(Sitting.with_trams(trams).press(right.repeat(6)), :to_pass_here)
  expect rows[0].contains("No. 2  › Summit   6:18   in 12 min")
  expect rows[1].contains("No. 1  ‹ Depot    6:28   in 22 min")
  expect not Sitting.with_trams(trams).press(right.repeat(6) + "w".repeat(13)).contains("No. 2  ›")
}

test "at the end of a line, a tram in its shed isn't listed as here" {
  screen = Sitting.with_trams([tram(:westbound, 0), tram(:eastbound, 48)]).press("w".repeat(30))
  expect panel_rows(screen, :to_pass_here)[0].contains("No. 2  › Summit   6:48   in 18 min")
  expect not screen.contains("No. 1")
}

test "a tram that has pulled out into thick fog isn't listed as still to pass her" {
  // The red signal doesn't settle it, since that might be the overdue No. 1.
  trams = [tram(:eastbound, 0, [60, 0, 0, 0]), tram(:westbound, 32)]
  screen = Sitting.on_duty(Shift.new(trams, [], :summit, 2)).press("w".repeat(33))
  expect screen.contains("6:33  No. 2 rings its bell, and pulls out")
  expect not screen.contains("No. 2  ‹ Depot")
}

test "on a platform, the list says when a tram could leave, allowing for news of a delay" {
  trams = [tram(:eastbound, 16, [10, 0, 0, 0])]
  expect Sitting.with_trams(trams).press("ww").contains("No. 1  › Summit   6:16   in 14 min")
  expect Sitting.with_trams(trams).press("t").contains("No. 1  › Summit   6:16   in 24 min")
  expect Sitting.with_trams(trams)
    .press(right.repeat(18))
    .contains("No. 1  › Summit   6:24   in 6 min")
}

// Returns TO PASS HERE with just the number of each tram, as in "2, 4, 6, 8".
fn listed_numbers(screen: Str) -> Text {
  panel_rows(screen, :to_pass_here)
    .map(row => "{row.strip_prefix("No. ")?.cut(' ').0 else row}")
    .join(", ")
}

// On Tuesday of seed 18, these keys take her to the Junction at 9:10, with little news of the
// trams.
const long_wait: Text = "cy\r\r" + "w".repeat(154) + left.repeat(36)

test "when more than four trams could pass within 15 minutes, the list counts the others" {
  var game = Sitting.new(18)
  screen = game.press(long_wait)
  expect screen.contains("Tuesday 9:10")
  expect listed_numbers(screen) == "2, 4, 6, and 3 more within 15 min"
  expect panel_rows(screen, :to_pass_here)[..3].all(row => row.ends_with("in 5 min"))
  expect listed_numbers(game.press("wwww")) == "9, 10, 2, and 3 more within 15 min"
  expect panel_rows(game.press("w"), :to_pass_here)[3] == "and 4 more within 15 min"
}

test "a call clears the list of trams that have already gone" {
  var game = Sitting.new(18)
  expect listed_numbers(game.press(long_wait + "t\r")) == "9, 10, 11, 12"
}

test "the list names or counts each tram that could pass within 15 minutes, and wastes no row" {
  after_each_action(each(Day.all), (out, _) => {
    var frame = Frame.new((40, 2 * height))
    draw_approaching(edit frame, out.shift)
    rows = frame.text().trim_end().lines()[1..].map(row => "{row}")

    reckoned = approaches.reckon(out.shift)
    soon = reckoned.count(approach => approach.earliest - out.shift.now() <= 15)
    named = reckoned.first_items(if soon > 4 { 3 } else { 4 })
    for row, approach in named { expect rows[row].starts_with("No. {approach.index + 1} ") }
    expect rows[named.size..].join("\n")
      == if soon > 4 { "and {soon - 3} more within 15 min" } else { "" }

    // So no tram that's coming soon is left out for one that isn't.
    expect reckoned.map(approach => approach.earliest).is_sorted()
  })
}
