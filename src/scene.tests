// What the picture shows: trams and their numbers, ghosts, signals, stones and boards.
import ./helpers { shift_from_depot, tram }
import ./sitting {
  Sitting, bottom_line, down, high_line, journal_rows, left, low_line, position_of, right, top_line,
}

test "a tram that she stops is drawn behind her, and goes in the journal" {
  screen = Sitting.with_trams([tram(:eastbound, 16)]).press(right.repeat(8) + "w".repeat(11))
  expect screen.contains("■1►@") and screen.contains("6:19  Brakes shriek. No. 1 has to stop")
}

test "a tram that has met her head on isn't hidden by one at the stop behind it" {
  trams = [tram(:westbound, 0), tram(:eastbound, 0, [0, 30, 0, 0])]
  screen = Sitting.with_trams(trams).press("w" + right.repeat(16) + "w".repeat(8))
  expect high_line(screen, :track).trim() == "@◄►■"
}

test "a tram at a stop is just a nose while she walks where its body would be" {
  var game = Sitting.new(2)
  expect game.press(right.repeat(18) + "wwww").contains(" ■1@")
  for shown in ["  @►", " @ ►", " @■1►"] {
    screen = game.press(left)
    expect high_line(screen, :track).contains(shown) and screen.contains("Stopped 0")
    expect bottom_line(screen).starts_with("←→↓ walk")
  }
}

test "a tram's number reads from left to right, whichever way it's going" {
  later = List.filled(11, tram(:eastbound, 200))
  expect Sitting.with_trams(later + [tram(:eastbound, 0)]).press("w").contains("@12►")
  expect Sitting.with_trams(later + [tram(:westbound, 0)]).press("w".repeat(27)).contains("◄12")
}

test "when she covers one digit of a tram's number, the other isn't shown" {
  var game = Sitting.new(2)
  ten = game.press(right.repeat(28) + "w".repeat(168))
  expect ten.contains("Monday 9:16") and ten.contains("◄@■")

  eleven = game.press("w".repeat(24))
  expect eleven.contains("Monday 9:40") and eleven.contains("@■►")
  expect game.press("w").contains("11►")
}

test "a tram's number isn't shown while it's split between the lines" {
  var game = Sitting.new(2)
  screen = game.press(right.repeat(36) + "w".repeat(186) + down + right.repeat(2))
  expect top_line(screen).contains("Monday 9:45")
  expect high_line(screen, :track).char_list()[3 + 36] == '■'
  expect low_line(screen, :track).contains("■►@")
}

test "a tram that's a step out of its shed only shows a number of one digit" {
  (earlier, shown) = each((8, "   9►@"), (11, "   ■►@"))
  trams = List.filled(earlier, tram(:eastbound, 200)) + [tram(:eastbound, 2)]
  expect high_line(Sitting.with_trams(trams).press(right.repeat(2) + "w"), :track) == shown
}

test "two whole numbers that touch both stay" {
  screen = Sitting.new(23).press("cy\r\r" + "t".repeat(90))
  expect top_line(screen).contains("Tuesday 9:00")
  expect screen.contains("No. 9 for Summit is 2 steps out of Junction, towards Chapel.")
  expect screen.contains("No. 10 for Depot is 2 steps out of Junction, towards Mill.")
  expect high_line(screen, :track).char_list()[3 + 34..3 + 39] == "◄109►".char_list()
}

test "ghosts show where an overdue tram might be, and not where it is" {
  for delay in [0, 9] {
    screen = Sitting.with_trams([tram(:westbound, 0, [delay, 0, 0, 0])]).press("w".repeat(4))
    expect high_line(screen, :track).contains("  ‹  ‹  ‹  ‹") and not screen.contains("◄")
  }
}

test "an eastbound tram's ghosts point east" {
  screen = Sitting.with_trams([tram(:eastbound, 0)]).press("w".repeat(12))
  expect high_line(screen, :track).contains("  ›  ›  ›  ›  ›")
}

test "where trams might be going either way, the ghost points both ways" {
  // No. 1 is really at step 45, heading east. For all that she knows, No. 2 could be there instead.
  screen = Sitting.with_trams([tram(:eastbound, 0), tram(:westbound, 0)]).press("w".repeat(19))
  expect high_line(screen, :track).char_list()[3 + 45] == '◊'
}

test "near a stop she sees both its signals, and each shows its own section" {
  // This is between the junction and the mill from 6:17 to 6:21.
  trams = [tram(:westbound, 0)]
  expect high_line(Sitting.with_trams(trams).press(right.repeat(16)), :fittings).contains("○⌂○")
  expect high_line(Sitting.with_trams(trams).press(right.repeat(17)), :fittings).contains("○⌂●")
  expect high_line(Sitting.with_trams(trams).press("w".repeat(17)), :fittings)
    .starts_with("   ⌂○    ∩     ∩    ╷⌂╷")
}

test "tapping marks the deck, and leads her to a loose stone" {
  hollow = Sitting.with_trams([]).press(right.repeat(5) + " ")
  expect hollow.contains("█░░?███?░") and hollow.contains("Something's hollow, 2 steps away.")

  found = Sitting.with_trams([]).press(right.repeat(5) + " " + right.repeat(2) + " ")
  expect found.contains("█░░░███X██░") and found.contains("Sounded 6/102   Found 1")
}

test "when one echo is two stones, chalking one puts the other back to untested" {
  var game = Sitting.new(91)
  expect high_line(game.press(right.repeat(5) + " "), :deck).starts_with("   █░░?███?░")

  first = game.press(right.repeat(2) + " ")
  expect first.contains("6:09  Clunk! A loose stone. You chalk it for the masons.")
  expect high_line(first, :deck).starts_with("   █░░░███X")

  second = game.press(left.repeat(4) + " ")
  expect top_line(second).contains("Monday 6:14")
    and high_line(second, :deck).char_list()[3 + 3] == 'X'
  expect top_line(second).ends_with("Found 2   Stopped 0   Pay 38")
}

test "a tap that finds one stone can give an echo of the next" {
  screen = Sitting.new(109).press((right + " ").repeat(5))
  expect journal_rows(screen).last()
    == "  6:10  Clunk! You chalk a loose stone, and there's another 1 step away."
  expect high_line(screen, :deck).starts_with("   █████X?░")
  expect top_line(screen).ends_with("Sounded 5/102   Found 1   Stopped 0   Pay 34")
}

test "each slow order's board hangs under its own section" {
  section = each(Section.all)
  var frame = Frame.new((160, 48))
  draw(edit frame, shift_from_depot([]), [section], 0)
  corners = [(10, 4), (28, 4), (46, 4), (64, 4), (46, 9), (64, 9)]
  expect position_of(frame.text(), 's') == corners[Int(section)]
}
