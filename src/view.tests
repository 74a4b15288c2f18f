// A Session runs the view with no terminal.
import random
import ./app { Leaflet, Page }
import ./helpers { shift_from_depot, tram }
import ./outing { Outing, after_each_action }
import ./railway { Tram }
import ./sitting {
  Sitting, bottom_line, close_east, down, escape, first_journal_row, high_line, journal_rows, left,
  long_call, modified_keys, panel_rows, position_of, printable_keys, right, top_line, unwrapped, up,
}
import ./viaduct { Place, Section, Stop }
import ./week { Day }

const resting = "Resting. Any key stops it."

// Presses r, and returns the text on the screen once the rest has ended by itself.
fn Sitting.rest(edit self) -> Text {
  var screen = @press("r")
  while bottom_line(screen) == resting { screen = @watch(1) }
  screen
}

test "the arrows walk her along the viaduct, and down to the low line" {
  expect position_of(Sitting.with_trams([]).screen(), '@') == (3, 3)
  expect position_of(Sitting.with_trams([]).press(right.repeat(5)), '@') == (8, 3)
  expect position_of(Sitting.with_trams([]).press(right.repeat(36) + down), '@') == (40, 8)
}

test "the help says that sheds are silent" {
  expect Sitting.with_trams([]).press("?").contains("Sheds are silent.")
}

test "a refusal is shown until her next action" {
  expect Sitting.with_trams([]).press(down).contains("only fog that way")
  expect not Sitting.with_trams([]).press(down + right).contains("only fog that way")
}

test "a shift ends at ten, and keys that are still held don't skip the payslip" {
  expect Sitting.with_trams([]).press("\r").contains("Monday 6:00")
  expect Sitting.with_trams([]).press("w".repeat(250)).contains("the shift is over. Press Enter.")

  payslip = Sitting.with_trams([]).press("w".repeat(250) + "\rwww  ")
  expect payslip.contains("PAYSLIP: Monday") and payslip.contains("jolts over 1 loose stone that")
}

test "she can clock off early from a platform, once she has confirmed it" {
  expect Sitting.with_trams([]).press("c").contains("Clock off now?")
  expect Sitting.with_trams([]).press("cwn").contains("Monday 6:00")
  expect Sitting.with_trams([]).press(right + "cy").contains("only clock off from a platform")

  payslip = Sitting.with_trams([]).press(right.repeat(7) + " " + right.repeat(11) + "cy")
  expect payslip.contains("Crowns for the day                34") and payslip.contains("like silk")
}

test "the next day's briefing and picture show the slow orders" {
  expect Sitting.with_trams([]).press("cy\r").contains("Depot to Mill")
  expect high_line(Sitting.with_trams([]).press("cy\r\r"), :arches).starts_with("   █▛▘ ▝▜█slow █")
}

test "the week ends after Friday, with her pay and the seed" {
  screen = Sitting.with_trams([]).press("cy\r" + "\rcy\r".repeat(4))
  expect screen.contains("THE END OF THE WEEK") and screen.contains("--seed 1.")
  expect screen.contains("Friday     0 found, 0 stopped") and screen.contains("ticket office")
}

test "the timetable and the help open with no time passing, and any key closes them" {
  expect Sitting.with_trams([tram(:westbound, 16)])
    .press("\t")
    .contains("No. 1   6:16 Summit  6:24 Chapel  6:32 Junction  6:40 Mill    6:46 Depot")
  expect Sitting.with_trams([]).press("?").lines()[22].trim()
    == "ticks don't count on that, but you can."
  expect Sitting.with_trams([]).press(each("?w", "\t\t", "\t" + right)).contains("Monday 6:00")
}

const faint_legend = "A faint row is a tram that you know has finished."

test "the timetable only fades a tram once she knows that it has finished" {
  var game = Sitting.new()
  moments: List<(Text, Str, List<Int>)> = [
    (close_east + "w".repeat(43) + "t", "6:47", []),
    ("w".repeat(5), "6:52", [2]),
    ("w".repeat(15), "7:07", [2, 4]),
    ("t", "7:09", [1, 2, 3, 4]),
  ]

  for (keys, time, faint) in moments {
    expect game.press(keys).contains("Monday {time}") and game.faint_trams() == faint
    expect game.press("\t").contains(faint_legend)
    _ = game.press("\t")
  }
}

test "the line about faint rows fits under Friday's 16 trams" {
  screen = Sitting.new().press("cy\r\r".repeat(4) + "\t")
  expect screen.count("No. ") == 16 and screen.lines()[21].trim() == faint_legend
}

test "any keys at all leave a screen that can be drawn" (seed: u32, choices: List<u8>) {
  var game = Sitting.of(App.new(seed))
  _ = game.screen()
  for choice in choices {
    // A leaflet takes any key, and so lists none.
    events = game.session.active_events() + [:key(:enter, :plain)]
    game.session.send_event(events[choice % events.size])
    expect not game.screen().is_blank()
  }
}

test "a window that's too small says so" {
  expect Sitting.with_trams([], size: each((79, 24), (80, 23)))
    .screen()
    .contains("Enlarge the window")
  expect Sitting.with_trams([], size: (40, 10)).press("q").contains("Quit?")
}

test "keys don't play the game while the window is too small, or afterwards" {
  var game = Sitting.new()
  seen = game.press(right.repeat(2))
  _ = game.resize((60, 20))
  message = game.press("w".repeat(15) + "\tc\r")
  expect game.resize((80, 24)) == seen
  expect seen.contains("Monday 6:02") and seen.contains("Stopped 0   Pay 30")
  expect message.contains("Press q to quit.")
}

test "in a window that's too small, she can quit from the help, or leave it open" {
  var game = Sitting.new()
  help = game.press("?")
  _ = game.resize((60, 20))
  expect game.press("xq").contains("Quit?")
  expect not game.press("n").contains("Quit?")
  expect game.resize((80, 24)) == help

  _ = game.resize((60, 20))
  _ = game.press("qy")
  expect game.session.has_quit()
}

// The keys that lead to each page, with and without a leaflet, a notice or a long call on it.
fn each_way_in() -> Text {
  page =
    each("", right + down, long_call, "w".repeat(240), "cy", "cy\r", "cy\r" + "\rcy\r".repeat(4))

  page + each("", "?", "\t")
}

test "in a window that's too small, no key but q changes anything on any page" {
  var game = Sitting.new()
  seen = game.press(each_way_in())
  printable = printable_keys.filter(key => key != "q")
  for key in printable + ["\r", "\t", left, right, down, up, escape] {
    _ = game.resize(if key < "a" { (79, 24) } else { (80, 23) })
    _ = game.press(key)
    expect game.resize((80, 24)) == seen and not game.session.has_quit()
  }
}

test "in a window that's too small, q quits from any page" {
  var game = Sitting.new()
  _ = game.press(each_way_in())
  _ = game.resize((60, 20))
  asked = game.press("q")
  if game.state.page != :end_of_week {
    expect asked.contains("Quit?") and not game.session.has_quit()
    _ = game.press("y")
  }

  expect game.session.has_quit()
}

test "a question is still on show when the window shrinks, and answering takes no time or pay" {
  var game = Sitting.new()
  _ = game.press("wc")
  expect unwrapped(game.resize(each((60, 20), (40, 2), (200, 1))))
    .contains(Question.clock_off.prompt)

  // The y after a q is an answer to "Quit?", and mustn't clock her off.
  (keys, page) = each(("y", Page.payslip), ("n", Page.on_duty), ("qy", Page.on_duty))
  _ = game.press(keys)
  expect game.state.page == page and game.state.question is none
  expect game.session.has_quit() == (keys == "qy")
  expect clock_time(game.state.week.shift.now()) == "6:01" and game.state.week.total_pay() == 30
}

test "in a window that's too small, q takes the place of the question of which way" {
  var game = Sitting.new()
  _ = game.press("b")
  _ = game.resize((60, 20))
  expect game.press("q").contains("Quit?")
  _ = game.resize((80, 24))
  expect game.press(right + "n") == Sitting.new().screen()
}

test "a rest runs at five minutes a second until a tram pulls out, and another until a row is safe" {
  var game = Sitting.new()
  var screen = game.press("r")
  for minute in 1..17 {
    expect screen.contains("Monday 6:{minute.zero_pad(2)}") and bottom_line(screen) == resting
    game.session.advance(199ms)
    expect top_line(game.screen()) == top_line(screen)
    game.session.advance(1ms)
    screen = game.screen()
  }

  expect screen.contains("6:17  No. 1 rings its bell, and pulls out for Quarry.")
  expect bottom_line(screen).starts_with("←→↓ walk") and game.watch(25).contains("Monday 6:17")

  again = game.rest()
  expect again.contains("Monday 6:19") and again.contains("→ alcove    6 steps  safe, 8 to spare")
  expect again.lines()[first_journal_row..] == screen.lines()[first_journal_row..]
}

test "in an alcove, a rest ends as a tram passes, and another when the second row is safe" {
  var game = Sitting.new()
  _ = game.press(right.repeat(6))
  passed = game.rest()
  expect passed.contains("Monday 6:19")
  expect passed.contains("6:19  No. 1 rattles past, its windows streaming.")
  expect passed.contains("← Depot     6 steps  safe, 8 to spare")
  expect passed.contains("→ alcove    6 steps  not sure of it")

  clear = game.rest()
  expect clear.contains("Monday 6:21") and clear.contains("→ alcove    6 steps  safe, 8 to spare")
}

test "a rest ends when her closure runs out, and the tram that it held costs her nothing" {
  var game = Sitting.new()
  _ = game.press(close_east + right.repeat(6))
  open = game.rest()
  expect open.contains("Monday 6:32") and open.contains("6:32  Depot to Mill is open again.")

  passed = game.rest()
  expect passed.contains("Monday 6:35") and passed.contains("6:35  No. 1 rattles past")
  expect top_line(passed).ends_with("Stopped 0   Pay 30")
}

test "a rest uncovers the panels after a long call" {
  var game = Sitting.new()
  call = game.press("w".repeat(15) + close_east)
  expect call.contains("Monday 6:17") and not call.contains("Mill closed until 6:47")

  first = game.press("r")
  expect first.contains("Mill closed until 6:47") and bottom_line(first) == resting

  ended = game.watch(25)
  expect ended.contains("Monday 6:19") and ended.contains("6 steps  safe, 23 to spare")
}

test "a key ends a rest and does nothing else, and the next one works as usual" {
  var game = Sitting.new(), waited = Sitting.new()
  _ = game.press("r")
  expect game.watch(4).contains("Monday 6:05")

  _ = waited.press("wwwww")
  plain_keys: List<Text> = [right, "q", "r", "w", " ", "b", "?", "\t", "\r", escape]
  key = each(plain_keys + modified_keys)
  expect game.press(key) == waited.watch(4) and game.watch(25) == waited.watch(25)

  walked = game.press(right)
  expect walked.contains("Monday 6:06") and walked.contains("on the open track")
}

test "a rest that starts just as another is stopped keeps its own time" {
  var game = Sitting.new()
  _ = game.press("r")
  game.session.advance(150ms)
  expect game.press("xr").contains("Monday 6:02")
  game.session.advance(199ms)
  expect game.screen().contains("Monday 6:02")
  game.session.advance(1ms)
  expect game.screen().contains("Monday 6:03")
}

test "a paste, a change of focus or a larger window doesn't end a rest" {
  var game = Sitting.new()
  _ = game.press("r")
  game.session.send_event(each(tui.Event.paste("w"), tui.Event.focus_lost))
  _ = game.resize((100, 30))
  expect game.watch(4).contains("Monday 6:05")
}

test "she can't rest on the open track" {
  var game = Sitting.new()
  expect bottom_line(game.press(right + "r")) == "You can only rest in shelter."
  expect game.watch(25).contains("Monday 6:01")
}

test "a rest ends at ten, and one Enter then goes to the payslip" {
  var game = Sitting.new()
  _ = game.press("w".repeat(230))
  hooter = game.rest()
  expect hooter.contains("Monday 10:00")
  expect bottom_line(hooter) == "The hooter sounds, and the shift is over. Press Enter."
  expect game.press(each("", "r")) == hooter and game.press("\r").contains("PAYSLIP")
}

test "after ten, wherever she is, and on every other page, r does just what w does" {
  var game = Sitting.new()
  _ = game.press(each("", right) + "w".repeat(240))
  for keys in ["", "b", "?", "q", "\r", "\r\r"] {
    var rested = Sitting.of(game.state), waited = Sitting.of(game.state)
    expect rested.press(keys + "r") == waited.press(keys + "w")
    expect rested.press("\r") == waited.press("\r")
  }
}

test "a rest waits while the window is too small, whatever keys are dropped, and then goes on" {
  var game = Sitting.new()
  _ = game.press("r")
  _ = game.resize(each((79, 24), (80, 23)))
  _ = game.press(each("", "r", right))
  expect game.watch(25).contains("Enlarge the window")

  back = game.resize((80, 24))
  expect back.contains("Monday 6:01") and bottom_line(back) == resting
  expect game.watch(1).contains("Monday 6:02") and game.watch(25).contains("Monday 6:17")
}

test "a minute that's already due when the window shrinks comes first, and is the last" {
  var game = Sitting.new()
  _ = game.press("r")
  game.session.advance(200ms)
  _ = game.resize((60, 20))
  _ = game.watch(25)
  expect game.resize((80, 24)).contains("Monday 6:02")
}

test "in a window that's too small, q ends a rest and asks its question" {
  var game = Sitting.new()
  _ = game.press("r")
  _ = game.resize((60, 20))
  expect game.press("q").contains("Quit?")

  _ = game.resize((80, 24))
  expect bottom_line(game.watch(25)) == Question.quit.prompt
  expect bottom_line(game.press("n")).starts_with("←→↓ walk")
  expect game.watch(25).contains("Monday 6:01")
}

test "the bottom line offers a rest in shelter, and shelter on the open track" {
  (steps, offer) = each((0, "r rest"), (1, "s shelter"), (6, "r rest"))
  expect bottom_line(Sitting.new().press(right.repeat(steps)))
    == "←→↓ walk  Space tap  l listen  t phone  w wait  {offer}  Tab times  ? help"
}

test "the help explains resting" {
  expect Sitting.with_trams([])
    .press("?")
    .contains("r      Rest in shelter until something happens. Any key stops it.")
}

fn shows_row_turned_safe(before: Str, after: Str) -> Bool {
  (earlier, later) = (panel_rows(before, :shelter), panel_rows(after, :shelter))
  [0, 1, 2].any(row => earlier[row].contains("not sure of it") and later[row].contains("safe,"))
}

// Rests in one game and presses w in another, whose screen says when the rest should end.
fn expect_rest_to_match_waiting(today: Shift) {
  var rested = Sitting.on_duty(today), waited = Sitting.on_duty(today)
  var before = waited.press("\r")  // This puts away any call that covers the panel.
  var screen = rested.press("r")
  loop {
    after = waited.press("w")
    now = clock_time(waited.state.week.shift.now())
    has_news = journal_rows(after).any(line => line.trim().starts_with(now))
    if has_news or shows_row_turned_safe(before, after) or now == "10:00" {
      expect screen == after and rested.watch(1) == waited.watch(1)
      return
    }

    expect screen.lines()[..23] == after.lines()[..23] and bottom_line(screen) == resting
    (before, screen) = (after, rested.watch(1))
    waited.session.advance(200ms)  // The fog has to drift alike in both.
  }
}

test "wherever she rests, each minute looks as it would after w, until the first with news" {
  set_time_limit(120s)
  var last = Stop.depot.place()
  after_each_action(each(Day.all), (out, action) => {
    is_fresh = out.shift.place != last or action is :close(_)
    last = out.shift.place
    if is_fresh and last.is_shelter() and not out.shift.is_over() {
      expect_rest_to_match_waiting(out.shift)
    }
  })
}

const just_ended = "Your rest had just ended. Press again to walk."

// Rests on the Depot platform until her closure runs out at 6:32, with No. 1 ready to leave.
fn Sitting.after_closure() -> Sitting {
  var game = Sitting.new()
  _ = game.press(close_east)
  expect game.rest().contains("Monday 6:32")
  game
}

test "an arrow that's just too late to stop a rest doesn't walk her, but a second one does" {
  var game = Sitting.after_closure()
  stayed = game.press_after(100ms, right)
  expect stayed.contains("Monday 6:32") and stayed.contains("on Depot platform")
  expect top_line(stayed).ends_with("Stopped 0   Pay 30") and bottom_line(stayed) == just_ended

  walked = game.press(right)
  expect walked.contains("Monday 6:33") and top_line(walked).ends_with("Stopped 1   Pay 18")
}

test "two arrows that arrive together just after a rest walk her one step" {
  var game = Sitting.after_closure()
  expect game.press(right.repeat(2)).contains("Monday 6:33")
}

test "an arrow walks her if it's more than half a second after a rest" {
  var game = Sitting.after_closure()
  walked = game.press_after(each(501ms, 1s), right)
  expect walked.contains("Monday 6:33") and walked.contains("on the open track")
}

test "w acts as usual just after a rest, and so does an arrow straight after that" {
  var game = Sitting.after_closure()
  waited = game.press_after(100ms, "w")
  expect waited.contains("Monday 6:33") and waited.contains("on Depot platform")

  walked = game.press(right)
  expect walked.contains("Monday 6:34") and walked.contains("on the open track")
}

test "a paste, or a key that a small window drops, doesn't use up the pause after a rest" {
  var game = Sitting.after_closure()
  game.session.send_event(:paste("w"))
  _ = game.resize((60, 20))
  _ = game.press(each("w", right))
  _ = game.resize((80, 24))
  expect bottom_line(game.press_after(500ms, right)) == just_ended
}

test "an arrow just after a rest that ends at ten leaves the hooter's words" {
  var game = Sitting.new()
  _ = game.press("w".repeat(230))
  hooter = bottom_line(game.rest())
  expect hooter.starts_with("The hooter") and bottom_line(game.press_after(100ms, right)) == hooter
  expect bottom_line(game.press("\r")) == "Enter go home  q quit"
}

type Lateness = Int where 0 <= it <= 500  // in milliseconds

// Plays some of a day, and goes on until she's in shelter.
fn sheltering(seed: u32, day: Day, actions: u8) -> Shift {
  var out = Outing.new(seed, day, has_closures: true)
  for _ in 0..actions { _ = out.go_on() }
  while not out.shift.place.is_shelter() and not out.shift.is_over() { _ = out.go_on() }
  out.shift
}

fn standing(today: Shift) -> (ShiftTime, Place, Size) {
  (today.now(), today.place, today.forced_stops)
}

test "from r until half a second after any rest ends, one arrow changes nothing and two walk her" (
  seed: u32,
  day: Day,
  actions: u8,
  beats: u8,
  lateness: Lateness,
  direction: Direction,
) {
  var game = Sitting.on_duty(sheltering(seed, day, actions))
  var screen = game.press("r")
  for _ in 0..beats {
    if bottom_line(screen) == resting { screen = game.watch(1) }
  }

  screen = game.press_after(Duration.from_ms(lateness), "")
  had_ended = bottom_line(screen) != resting
  before = copy game.state.week.shift
  arrow = [left, right, down, up][Int(direction)]
  told = bottom_line(game.press(arrow))
  expect standing(game.state.week.shift) == standing(before)
  expect (told == just_ended) == (had_ended and not before.is_over())

  var walked = copy before
  walked.act(:walk(direction)) catch _ {}
  expect bottom_line(game.press(arrow)) != just_ended
  expect standing(game.state.week.shift) == standing(walked)
}

test "just after a rest, any key but an arrow acts as it would later, and so does the next arrow" {
  ended = Sitting.after_closure()
  for key in printable_keys + ["\r", "\t", escape] + modified_keys {
    var soon = copy ended, later = copy ended
    later.session.advance(1s)
    for keys in [key, right] {
      expect bottom_line(soon.press(keys)) == bottom_line(later.press(keys))
      expect standing(soon.state.week.shift) == standing(later.state.week.shift)
    }
  }
}

test "with no trams, one rest lasts the whole shift" {
  var game = Sitting.on_duty(shift_from_depot([]))
  expect game.rest().contains("Monday 10:00")
}

test "a screen of any size can be drawn" (columns: u8, rows: u8) {
  _ = Sitting.with_trams([], size: (Int(columns), Int(rows))).screen()
}

// A frame silently drops whatever doesn't fit. So these tests draw on one that's far too large, and
// measure how much of it was used.

fn drawn_lines(draw: fn(edit Frame)) -> List<Text> {
  var frame = Frame.new((2 * width, 2 * min_height))
  draw(edit frame)
  frame.text().trim_end().lines().map(line => "{line}")
}

fn too_wide(lines: [Text], columns: Int) -> List<Text> {
  lines.filter(line => tui.display_width(line) > columns)
}

fn expect_panels_to_fit(today: Shift) {
  shelters = drawn_lines((edit frame) => panels.draw_shelters(edit frame, today))
  approaching = drawn_lines((edit frame) => panels.draw_approaching(edit frame, today))
  expect too_wide(shelters + approaching, panel_width) == []
  expect max(shelters.size, approaching.size) <= panels.height
}

test "the picture, the panels and the journal fit their places all day" {
  after_each_action(each(Day.all), (out, _) => {
    picture = drawn_lines((edit frame) => scene.draw(edit frame, out.shift, Section.all, 0))
    expect too_wide(picture, width) == [] and picture.size <= scene.height
    expect_panels_to_fit(out.shift)

    // Every word of the latest news is shown, as it would be with no need to wrap.
    (_, newest) = journal.lines(out.shift, 1000, 0)
    shown = drawn_lines((edit frame) => draw_journal(edit frame, out.shift)).join(" ")
    told = newest.map(line => line.text).join(" ")
    expect shown.words().list().last_items(told.words().count()) == told.words().list()
  })
}

fn expect_news_shown(today: Shift, from: Str) {
  var page = Frame.new((width, min_height))
  draw_journal(edit page, today)
  (_, newest) = journal.lines(today, 1000, 0)
  told = newest.map(line => line.text).join(" ").cut_text(from).1 else panic("she called")
  expect page.text().words().list().last_items(told.words().count()) == told.words().list()
}

test "every call is shown in full on the smallest screen, however late the trams run" {
  day = each(Day.all)
  var rng = random.new(u32(each(0..3)))
  trams = timetable.plan_trips(edit rng, day.trips_each_way, Section.all)
    .map(trip => { Tram.new(trip, [rng.between(30, 60); 4]) })

  var today = shift_from_depot(trams)
  while not today.is_over() {
    var closing = copy today
    closing.act(:close(:east))
    if not closing.is_over() { expect_news_shown(closing, from: "Depot to Mill") }

    today.act(:telephone)
    expect_news_shown(today, from: "Depot here.")
  }
}

test "the panels fit with the longest names, and the whole shift to spare" {
  var today = Shift.new(List.filled(16, tram(:westbound, 224)), [], each(Stop.all), 3)
  direction = each(viaduct.Direction.all)
  for _ in 0..18 {
    expect_panels_to_fit(today)
    today.act(:walk(direction)) catch _ {
      today.act(:walk(:east)) catch _ {}
    }
  }
}

test "the panel fits the longest closure" {
  var today = Shift.new([], [], :junction, 3)
  helpers.repeat(edit today, :wait, 237)
  today.act(:close(:east))
  expect_panels_to_fit(today)
}

fn expect_page_to_fit(state: App) {
  lines = drawn_lines((edit frame) => draw_page(edit frame, state, 0))
  expect too_wide(lines, width) == []

  // On the smallest screen, the status line takes the last row.
  expect lines[min_height - 1..lines.size - 1].all(line => line.is_empty())
}

test "every page and leaflet fits, as the slow orders pile up" (seed: u32) {
  var state = App.new(seed)
  loop {
    for page in Page.all { expect_page_to_fit(App { ..state, page }) }
    for leaflet in Leaflet.all { expect_page_to_fit(App { ..state, leaflet }) }
    state.week = state.week.next_day() else break
  }
}

test "the header fits even if she stopped all 16 trams every other minute of the week" {
  slip = Payslip { day: each(Day.all), fast_sections: 0, stones_found: 34, forced_stops: 16 * 120 }
  runs = header(slip, shift_end, 102, 5 * slip.total())
  expect tui.row_width(runs) < width and runs[runs.size - 1].text.trim() == "Pay -114520"
}

test "every question and refusal fits" {
  state = Sitting.with_trams([]).state
  for question in Question.all { expect_page_to_fit(App { ..state, question }) }
  for refusal in Refusal.all { expect_page_to_fit(App { ..state, notice: refusal.message }) }
}

test "a window that's too narrow still shows how to answer a question" {
  var game = Sitting.new()
  _ = game.press("c")
  expect game.resize((40, 10)).contains("(y/n)")
}
