// Resting, as the player does it: its pace, what ends it, and an arrow that comes just too late.
import extra/tui
import ./app { Leaving }
import ./helpers { shift_from_depot }
import ./outing { Outing, after_each_action }
import ./shift { Shift }
import ./sitting {
  Sitting, bottom_line, close_east, down, escape, first_journal_row, journal_rows, left,
  modified_keys, panel_rows, printable_keys, right, top_line, up,
}
import ./timetable { ShiftTime, clock_time }
import ./viaduct { Direction, Place, Stop }
import ./week { Day }

const resting = "Resting. Any key stops it."

// Presses r, and returns the text on the screen once the rest has ended by itself.
fn Sitting.rest(edit self) -> Text {
  var screen = @press("r")
  while bottom_line(screen) == resting { screen = @watch(1) }
  screen
}

test "a rest runs at five minutes a second until a tram pulls out, and another until a row is safe" {
  var game = Sitting.new()
  var screen = game.press("r")
  for minute in 1..17 {
    expect screen.contains("Monday 6:{minute.zero_pad(2)}") and bottom_line(screen) == resting
    game.session.advance(199ms)
    expect top_line(game.screen()) == top_line(screen)
    game.session.advance(1ms)
    screen = game.screen()
  }

  expect screen.contains("6:17  No. 1 rings its bell, and pulls out for Quarry.")
  expect bottom_line(screen).starts_with("←→↓ walk") and game.watch(25).contains("Monday 6:17")

  again = game.rest()
  expect again.contains("Monday 6:19") and again.contains("→ alcove    6 steps  safe, 8 to spare")
  expect again.lines()[first_journal_row..] == screen.lines()[first_journal_row..]
}

test "in an alcove, a rest ends as a tram passes, and another when the second row is safe" {
  var game = Sitting.new()
  _ = game.press(right.repeat(6))
  passed = game.rest()
  expect passed.contains("Monday 6:19")
  expect passed.contains("6:19  No. 1 rattles past, its windows streaming.")
  expect passed.contains("← Depot     6 steps  safe, 8 to spare")
  expect passed.contains("→ alcove    6 steps  not sure of it")

  clear = game.rest()
  expect clear.contains("Monday 6:21") and clear.contains("→ alcove    6 steps  safe, 8 to spare")
}

test "a rest ends when her closure runs out, and the tram that it held costs her nothing" {
  var game = Sitting.new()
  _ = game.press(close_east + right.repeat(6))
  open = game.rest()
  expect open.contains("Monday 6:32") and open.contains("6:32  Depot to Mill is open again.")

  passed = game.rest()
  expect passed.contains("Monday 6:35") and passed.contains("6:35  No. 1 rattles past")
  expect top_line(passed).ends_with("Stopped 0   Pay 30")
}

test "a rest ends at ten, and one Enter then goes to the payslip" {
  var game = Sitting.new()
  _ = game.press("w".repeat(230))
  hooter = game.rest()
  expect hooter.contains("Monday 10:00")
  expect bottom_line(hooter) == "The hooter sounds, and the shift is over. Press Enter."
  expect game.press(each("", "r")) == hooter and game.press("\r").contains("PAYSLIP")
}

test "with no trams, one rest lasts the whole shift" {
  var game = Sitting.on_duty(shift_from_depot([]))
  expect game.rest().contains("Monday 10:00")
}

test "a rest uncovers the panels after a long call" {
  var game = Sitting.new()
  call = game.press("w".repeat(15) + close_east)
  expect call.contains("Monday 6:17") and not call.contains("Mill closed until 6:47")

  first = game.press("r")
  expect first.contains("Mill closed until 6:47") and bottom_line(first) == resting

  ended = game.watch(25)
  expect ended.contains("Monday 6:19") and ended.contains("6 steps  safe, 23 to spare")
}

test "a key ends a rest and does nothing else, and the next one works as usual" {
  var game = Sitting.new(), waited = Sitting.new()
  _ = game.press("r")
  expect game.watch(4).contains("Monday 6:05")

  _ = waited.press("wwwww")
  plain_keys: List<Text> = [right, "q", "r", "w", " ", "b", "?", "\t", "\r", escape]
  key = each(plain_keys + modified_keys)
  expect game.press(key) == waited.watch(4) and game.watch(25) == waited.watch(25)

  walked = game.press(right)
  expect walked.contains("Monday 6:06") and walked.contains("on the open track")
}

test "a rest that starts just as another is stopped keeps its own time" {
  var game = Sitting.new()
  _ = game.press("r")
  game.session.advance(150ms)
  expect game.press("xr").contains("Monday 6:02")
  game.session.advance(199ms)
  expect game.screen().contains("Monday 6:02")
  game.session.advance(1ms)
  expect game.screen().contains("Monday 6:03")
}

test "a paste, a change of focus or a larger window doesn't end a rest" {
  var game = Sitting.new()
  _ = game.press("r")
  game.session.send_event(each(tui.Event.paste("w"), tui.Event.focus_lost))
  _ = game.resize((100, 30))
  expect game.watch(4).contains("Monday 6:05")
}

test "she can't rest on the open track" {
  var game = Sitting.new()
  expect bottom_line(game.press(right + "r")) == "You can only rest in shelter."
  expect game.watch(25).contains("Monday 6:01")
}

test "after ten, wherever she is, and on every other page, r does just what w does" {
  var game = Sitting.new()
  _ = game.press(each("", right) + "w".repeat(240))
  for keys in ["", "b", "?", "q", "\r", "\r\r"] {
    var rested = Sitting.of(game.state), waited = Sitting.of(game.state)
    expect rested.press(keys + "r") == waited.press(keys + "w")
    expect rested.press("\r") == waited.press("\r")
  }
}

test "the bottom line offers a rest in shelter, and shelter on the open track" {
  (steps, offer) = each((0, "r rest"), (1, "s shelter"), (6, "r rest"))
  expect bottom_line(Sitting.new().press(right.repeat(steps)))
    == "←→↓ walk  Space tap  l listen  t phone  w wait  {offer}  Tab times  ? help"
}

test "the help explains resting" {
  expect Sitting.with_trams([])
    .press("?")
    .contains("r      Rest in shelter until something happens. Any key stops it.")
}

test "a rest waits while the window is too small, whatever keys are dropped, and then goes on" {
  var game = Sitting.new()
  _ = game.press("r")
  _ = game.resize(each((79, 24), (80, 23)))
  _ = game.press(each("", "r", right))
  expect game.watch(25).contains("Enlarge the window")

  back = game.resize((80, 24))
  expect back.contains("Monday 6:01") and bottom_line(back) == resting
  expect game.watch(1).contains("Monday 6:02") and game.watch(25).contains("Monday 6:17")
}

test "a minute that's already due when the window shrinks comes first, and is the last" {
  var game = Sitting.new()
  _ = game.press("r")
  game.session.advance(200ms)
  _ = game.resize((60, 20))
  _ = game.watch(25)
  expect game.resize((80, 24)).contains("Monday 6:02")
}

test "in a window that's too small, q ends a rest and asks its question" {
  var game = Sitting.new()
  _ = game.press("r")
  _ = game.resize((60, 20))
  expect game.press("q").contains("Quit?")

  _ = game.resize((80, 24))
  expect bottom_line(game.watch(25)) == Leaving.quit.prompt
  expect bottom_line(game.press("n")).starts_with("←→↓ walk")
  expect game.watch(25).contains("Monday 6:01")
}

fn shows_row_turned_safe(before: Str, after: Str) -> Bool {
  (earlier, later) = (panel_rows(before, :shelter), panel_rows(after, :shelter))
  [0, 1, 2].any(row => earlier[row].contains("not sure of it") and later[row].contains("safe,"))
}

// Rests in one game and presses w in another, whose screen says when the rest should end.
fn expect_rest_to_match_waiting(today: Shift) {
  var rested = Sitting.on_duty(today), waited = Sitting.on_duty(today)
  var before = waited.press("\r")  // This puts away any call that covers the panel.
  var screen = rested.press("r")
  loop {
    after = waited.press("w")
    now = clock_time(waited.state.week.shift.now())
    has_news = journal_rows(after).any(line => line.trim().starts_with(now))
    if has_news or shows_row_turned_safe(before, after) or now == "10:00" {
      expect screen == after and rested.watch(1) == waited.watch(1)
      return
    }

    expect screen.lines()[..23] == after.lines()[..23] and bottom_line(screen) == resting
    (before, screen) = (after, rested.watch(1))
    waited.session.advance(200ms)  // The fog has to drift alike in both.
  }
}

test "wherever she rests, each minute looks as it would after w, until the first with news" {
  set_time_limit(120s)
  var last = Stop.depot.place()
  after_each_action(each(Day.all), (out, action) => {
    is_fresh = out.shift.place != last or action is :close(_)
    last = out.shift.place
    if is_fresh and last.is_shelter() and not out.shift.is_over() {
      expect_rest_to_match_waiting(out.shift)
    }
  })
}

const just_ended = "Your rest had just ended. Press again to walk."

// Rests on the Depot platform until her closure runs out at 6:32, with No. 1 ready to leave.
fn Sitting.after_closure() -> Sitting {
  var game = Sitting.new()
  _ = game.press(close_east)
  expect game.rest().contains("Monday 6:32")
  game
}

test "an arrow that's just too late to stop a rest doesn't walk her, but a second one does" {
  var game = Sitting.after_closure()
  stayed = game.press_after(100ms, right)
  expect stayed.contains("Monday 6:32") and stayed.contains("on Depot platform")
  expect top_line(stayed).ends_with("Stopped 0   Pay 30") and bottom_line(stayed) == just_ended

  walked = game.press(right)
  expect walked.contains("Monday 6:33") and top_line(walked).ends_with("Stopped 1   Pay 18")
}

test "two arrows that arrive together just after a rest walk her one step" {
  var game = Sitting.after_closure()
  expect game.press(right.repeat(2)).contains("Monday 6:33")
}

test "an arrow walks her if it's more than half a second after a rest" {
  var game = Sitting.after_closure()
  walked = game.press_after(each(501ms, 1s), right)
  expect walked.contains("Monday 6:33") and walked.contains("on the open track")
}

test "w acts as usual just after a rest, and so does an arrow straight after that" {
  var game = Sitting.after_closure()
  waited = game.press_after(100ms, "w")
  expect waited.contains("Monday 6:33") and waited.contains("on Depot platform")

  walked = game.press(right)
  expect walked.contains("Monday 6:34") and walked.contains("on the open track")
}

test "a paste, or a key that a small window drops, doesn't use up the pause after a rest" {
  var game = Sitting.after_closure()
  game.session.send_event(:paste("w"))
  _ = game.resize((60, 20))
  _ = game.press(each("w", right))
  _ = game.resize((80, 24))
  expect bottom_line(game.press_after(500ms, right)) == just_ended
}

test "an arrow just after a rest that ends at ten leaves the hooter's words" {
  var game = Sitting.new()
  _ = game.press("w".repeat(230))
  hooter = bottom_line(game.rest())
  expect hooter.starts_with("The hooter") and bottom_line(game.press_after(100ms, right)) == hooter
  expect bottom_line(game.press("\r")) == "Enter go home  q quit"
}

fn standing(today: Shift) -> (ShiftTime, Place, Size) {
  (today.now(), today.place, today.fine_count)
}

test "just after a rest, any key but an arrow acts as it would later, and so does the next arrow" {
  ended = Sitting.after_closure()
  for key in printable_keys + ["\r", "\t", escape] + modified_keys {
    var soon = copy ended, later = copy ended
    later.session.advance(1s)
    for keys in [key, right] {
      expect bottom_line(soon.press(keys)) == bottom_line(later.press(keys))
      expect standing(soon.state.week.shift) == standing(later.state.week.shift)
    }
  }
}

type Lateness = Int where 0 <= it <= 500  // in milliseconds

// Plays some of a day, and goes on until she's in shelter.
fn sheltering(seed: u32, day: Day, actions: u8) -> Shift {
  var out = Outing.new(seed, day, has_closures: true)
  for _ in 0..actions { _ = out.go_on() }
  while not out.shift.place.is_shelter() and not out.shift.is_over() { _ = out.go_on() }
  out.shift
}

test "from r until half a second after any rest ends, one arrow changes nothing and two walk her" (
  seed: u32,
  day: Day,
  actions: u8,
  beats: u8,
  lateness: Lateness,
  direction: Direction,
) {
  var game = Sitting.on_duty(sheltering(seed, day, actions))
  var screen = game.press("r")
  for _ in 0..beats {
    if bottom_line(screen) == resting { screen = game.watch(1) }
  }

  screen = game.press_after(Duration.from_ms(lateness), "")
  had_ended = bottom_line(screen) != resting
  before = copy game.state.week.shift
  arrow = [left, right, down, up][Int(direction)]
  told = bottom_line(game.press(arrow))
  expect standing(game.state.week.shift) == standing(before)
  expect (told == just_ended) == (had_ended and not before.is_over())

  var walked = copy before
  walked.act(:walk(direction)) catch _ {}
  expect bottom_line(game.press(arrow)) != just_ended
  expect standing(game.state.week.shift) == standing(walked)
}
