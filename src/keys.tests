// Walking, refusals and the end of a shift. Rests, closures and long calls have their own files.
import ./sitting { Sitting, bottom_line, down, left, panel_rows, position_of, right, top_line, up }

test "the example in README.md plays as it says" {
  var game = Sitting.new(91)
  shown = game.press(right.repeat(5) + " " + right.repeat(2) + " " + right.repeat(3) + " ")
  expect top_line(shown)
    == " Monday 6:13 until 10:00   Sounded 9/102   Found 1   Stopped 0   Pay 34"
  expect panel_rows(shown, :to_pass_here)[0] == "No. 2  › Quarry   6:20   in 7 min"
  expect game.press("s").contains("in an alcove")

  _ = game.press("r")
  rested = game.watch(100)
  expect rested.contains("No. 2 rattles past") and top_line(rested).ends_with("Pay 34")
}

test "the arrows walk her along the viaduct, and down to the low line" {
  expect position_of(Sitting.with_trams([]).screen(), '@') == (3, 3)
  expect position_of(Sitting.with_trams([]).press(right.repeat(5)), '@') == (8, 3)
  expect position_of(Sitting.with_trams([]).press(right.repeat(36) + down), '@') == (40, 8)
}

test "↑ leads back from the low line to the Junction, and no further" {
  var game = Sitting.new(274)
  back = game.press(right.repeat(36) + down + up)
  expect back.contains("Monday 6:38") and back.contains("on Junction platform")

  refused = game.press(up)
  expect refused.contains("Monday 6:38") and bottom_line(refused) == "There's only fog that way."
}

test "a refusal is shown until her next action" {
  expect Sitting.with_trams([]).press(down).contains("only fog that way")
  expect not Sitting.with_trams([]).press(down + right).contains("only fog that way")
}

test "a shift ends at ten, and keys that are still held don't skip the payslip" {
  expect Sitting.with_trams([]).press("\r").contains("Monday 6:00")
  expect Sitting.with_trams([]).press("w".repeat(250)).contains("the shift is over. Press Enter.")

  payslip = Sitting.with_trams([]).press("w".repeat(250) + "\rwww  ")
  expect payslip.contains("PAYSLIP: Monday") and payslip.contains("jolts over 1 loose stone that")
}

test "after ten, every key that's refused but b leaves the hooter's words, even on the open track" {
  var game = Sitting.new()
  hooter = game.press(right + "w".repeat(239))
  expect bottom_line(game.press("b")) == "The shift is over. Press Enter."
  expect game.press(each(left, " ", "l", "t", "w", "r", "s", "c")) == hooter
}

test "she can clock off early from a platform, once she has confirmed it" {
  expect Sitting.with_trams([]).press("c").contains("Clock off now?")
  expect Sitting.with_trams([]).press("cwn").contains("Monday 6:00")
  expect Sitting.with_trams([]).press(right + "cy").contains("only clock off from a platform")

  payslip = Sitting.with_trams([]).press(right.repeat(7) + " " + right.repeat(11) + "cy")
  expect payslip.contains("Crowns for the day                34") and payslip.contains("like silk")
}

test "any keys at all leave a screen that can be drawn" (seed: u32, choices: List<u8>) {
  var game = Sitting.of(App.new(seed))
  _ = game.screen()
  for choice in choices {
    // A leaflet takes any key, and so lists none.
    events = game.session.active_events() + [:key(:enter, :plain)]
    game.session.send_event(events[choice % events.size])
    expect not game.screen().is_blank()
  }
}
