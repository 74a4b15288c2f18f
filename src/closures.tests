// Closing a section, as the player does it: the question, the refusals, and what she then sees.
import ./app { App }
import ./helpers { shift_from_depot }
import ./sitting {
  Sitting, bottom_line, close_east, down, escape, high_line, left, low_line, panel_rows,
  position_of, printable_keys, right, top_line, unwrapped, up,
}
import ./viaduct { Place }

const which_way = "Close which way? (an arrow, or Esc)"

test "a closure keeps a tram at the Depot, and gives her longer to reach the alcove" {
  var game = Sitting.new()
  expect bottom_line(game.press("b")) == which_way

  closed = game.press(right)
  expect closed.contains("Monday 6:02") and top_line(closed).ends_with("Pay 30")
  expect closed.contains("6:02  Depot to Mill is closed until 6:32.\n  6:02  Depot here.")
  expect closed.contains("No. 1 for Quarry is at Depot until 6:16, on time.")
  expect closed.contains("→ alcove    6 steps  safe, 25 to spare")
  expect Sitting.new().press("t").contains("→ alcove    6 steps  safe, 9 to spare")
  expect closed.contains("No. 1  › Quarry   6:16   in 30 min")
  expect closed.contains("No. 3  › Summit   6:32   in 30 min")

  later = game.press("w".repeat(16) + "t")
  expect later.contains("Monday 6:20") and later.contains("safe, 7 to spare")
  expect later.contains("No. 1 for Quarry is at Depot, waiting for your closure to end.")
  expect high_line(later, :fittings).starts_with("   ⌂○")
}

test "a tram that waits a step from her is no fine until the minute after the closure ends" {
  var game = Sitting.new()
  open = game.press(close_east + right + "w".repeat(29))
  expect open.contains("Monday 6:32") and open.contains("Stopped 0")
  expect open.contains("6:32  Depot to Mill is open again.")
  expect open.contains("← Depot     1 step   safe, go NOW")
  expect open.contains("b closes a section (2 left today)")
    and not high_line(open, :arches).contains("closed")

  fined = game.press("w")
  expect fined.contains("6:33  Brakes shriek. No. 1") and fined.count("open again") == 1
  expect top_line(fined).ends_with("Stopped 1   Pay 18")
}

test "stepping onto the far platform lets a tram in that same minute" {
  var game = Sitting.new()
  nearly = game.press(close_east + right.repeat(17))
  expect nearly.contains("Monday 6:19")
    and nearly.contains("→ Mill      1 step   safe, 18 to spare")
  expect nearly.contains("No. 1  › Quarry   6:22   in 19 min")

  there = game.press(right)
  expect there.contains("6:20  Depot to Mill is open again.") and there.contains("on Mill platform")
  expect position_of(there, '►') == (3 + 3, 3)
  expect there.contains("No. 1  › Quarry   6:24   in 5 min") and there.count("not sure of it") == 2
}

test "she's told of a tram that's still in the section, and gets no tick until it has left" {
  var game = Sitting.new()
  call = game.press("w".repeat(15) + close_east)
  expect call.contains("6:17  Depot to Mill is closed until 6:47. No. 1 is still in it.")
  expect high_line(call, :fittings).starts_with("   ⌂●")
  expect game.press("\r").contains("→ alcove    6 steps  not sure of it")

  later = game.press("wwwww")
  expect later.contains("Monday 6:22") and position_of(later, '►') == (3 + 18, 3)
  expect high_line(later, :fittings).starts_with("   ⌂○")
    and later.contains("6 steps  safe, 20 to spare")
}

test "trams wait at both ends, which gives her time in the open section beyond" {
  var game = Sitting.new()
  call = game.press(right.repeat(18) + close_east + "w".repeat(18) + "t")
  for waiting in [
    "1 for Quarry is at Mill",
    "2 for Depot is at Junction",
    "3 for Summit is at Mill",
  ] {
    expect call.contains("No. {waiting}, waiting for your closure to end.")
  }

  panels = game.press("\r")
  expect panels.contains("Monday 6:40") and panels.contains("Mill to Junction closed until 6:50")
  expect panels.contains("→ alcove   10 steps  safe, 2 to spare")
  expect panels.contains("← alcove    6 steps  safe, 11 to spare")
}

test "at the Junction she can close the low line, which leaves the other ways unsure" {
  var game = Sitting.new()
  call = game.press(right.repeat(18) + close_east + right.repeat(18) + "b" + down)
  expect call.contains("No. 2 for Depot is at Junction, waiting for No. 1 to clear the line.")

  panels = game.press("\r")
  expect panels.contains("Monday 6:40") and panels.count("not sure of it") == 2
  expect panels.contains("↓ alcove   10 steps  safe, 23 to spare")
  expect panel_rows(panels, :shelter)[3] == "Junction to Kiln closed until 7:10"
}

test "a closed board hangs in place of a slow one, until the section opens" {
  tuesday = "cy\r\rb" + left
  var game = Sitting.on_duty(shift_from_depot([], [Place.on(:low, 40), Place.on(:low, 60)]))
  expect low_line(game.press(tuesday), :arches).ends_with("█slow █▛▘ ▝▜█▛▘ ▝▜█closed▛▘ ▝▜█")
  expect low_line(game.press(left + right), :arches).ends_with("█slow █▛▘ ▝▜█▛▘ ▝▜█slow █▛▘ ▝▜█")
}

test "a closure that's in force when she clocks off is gone by the morning" {
  expect Sitting.new().press(close_east + "cy\r\r") == Sitting.new().press("cy\r\r")
}

test "while she's asked which way, other keys are ignored" {
  var game = Sitting.new()
  asked = game.press("b")
  printable = printable_keys.filter(key => key != "n")
  for key in printable + ["\r", "\t"] { expect game.press(key) == asked }
}

test "cancelling, the fog and a small window cost nothing, and a call that ends at ten closes nothing" {
  var game = Sitting.new()
  start = game.screen()
  expect game.press("b" + escape) == start
  expect bottom_line(game.press("b" + each(left, down, up))) == "There's only fog that way."

  _ = game.press("b")
  _ = game.resize((60, 20))
  expect game.press(right + "y").contains(which_way)
  _ = game.press("n")
  expect game.resize((80, 24)) == start and start.contains("(3 left today)")

  late = game.press("w".repeat(238) + close_east)
  expect late.contains("10:00  Depot here.") and late == Sitting.new().press("w".repeat(238) + "t")
}

test "she has one closure at a time, and three each day" {
  var game = Sitting.new()
  expect bottom_line(game.press(close_east + "b")) == "You already have a section closed."
  expect bottom_line(game.press(right + "b")) == "The telephones are on the platforms."
  expect game.press(left).contains("6:04  Depot to Mill is open again.")

  spent = game.press((close_east + right + left).repeat(2) + "b")
  expect spent.contains("Monday 6:12") and spent.contains("(0 left today)")
  expect bottom_line(spent) == "The depot won't close any more today."

  tuesday = game.press("cy\r\r")
  expect tuesday.contains("Tuesday 6:00") and tuesday.contains("(3 left today)")
  expect game.press("b" + left).contains("Kiln to Quarry is closed until 6:32.")
}

test "once the shift is over b says so, and other keys leave the hooter's words" {
  var game = Sitting.new()
  hooter = game.press(each("", right) + "w".repeat(240))
  expect bottom_line(hooter) == "The hooter sounds, and the shift is over. Press Enter."
  expect bottom_line(game.press("b")) == "The shift is over. Press Enter."
  expect game.press(right) == hooter
}

test "the help and Monday's briefing explain closures" {
  expect unwrapped(Sitting.with_trams([]).press("?"))
    .contains("(2 minutes, 3 a day). None enters for 30 minutes")
  expect unwrapped(Sitting.of(App.new(3)).screen())
    .contains("3 times a day. It stays closed for 30 minutes")
}
