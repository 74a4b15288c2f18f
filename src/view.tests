// Windows of every size, and what fits in the smallest.
import random
import ./app { Leaflet, Page }
import ./helpers { shift_from_depot, tram }
import ./outing { after_each_action }
import ./railway { Tram }
import ./sitting {
  Sitting, bottom_line, down, escape, first_journal_row, left, long_call, position_of,
  printable_keys, right, unwrapped, up,
}
import ./viaduct { Section, Stop }
import ./week { Day }

test "in a larger window the game is centered, with the keys on the last row" {
  var game = Sitting.new()
  smallest = game.screen()
  large = game.resize((101, 30))
  expect position_of(large, '@') == (13, 3) and large.lines().size == 30
  expect bottom_line(large) == bottom_line(smallest)
  for row, line in smallest.lines()[..first_journal_row] {
    expect large.lines()[row] == if line.is_empty() { "" } else { " ".repeat(10) + line }
  }
}

test "a window that's too small says so" {
  expect Sitting.with_trams([], size: each((79, 24), (80, 23)))
    .screen()
    .contains("Enlarge the window")
  expect Sitting.with_trams([], size: (40, 10)).press("q").contains("Quit?")
}

test "keys don't play the game while the window is too small, or afterwards" {
  var game = Sitting.new()
  seen = game.press(right.repeat(2))
  _ = game.resize((60, 20))
  message = game.press("w".repeat(15) + "\tc\r")
  expect game.resize((80, 24)) == seen
  expect seen.contains("Monday 6:02") and seen.contains("Stopped 0   Pay 30")
  expect message.contains("Press q to quit.")
}

test "in a window that's too small, she can quit from the help, or leave it open" {
  var game = Sitting.new()
  help = game.press("?")
  _ = game.resize((60, 20))
  expect game.press("xq").contains("Quit?")
  expect not game.press("n").contains("Quit?")
  expect game.resize((80, 24)) == help

  _ = game.resize((60, 20))
  _ = game.press("qy")
  expect game.session.has_quit()
}

// The keys that lead to each page, with and without a leaflet, a refusal or a long call on it.
fn each_way_in() -> Text {
  page =
    each("", right + down, long_call, "w".repeat(240), "cy", "cy\r", "cy\r" + "\rcy\r".repeat(4))

  page + each("", "?", "\t")
}

test "in a window that's too small, no key but q changes anything on any page" {
  var game = Sitting.new()
  seen = game.press(each_way_in())
  printable = printable_keys.filter(key => key != "q")
  for key in printable + ["\r", "\t", left, right, down, up, escape] {
    _ = game.resize(if key < "a" { (79, 24) } else { (80, 23) })
    _ = game.press(key)
    expect game.resize((80, 24)) == seen and not game.session.has_quit()
  }
}

test "in a window that's too small, q quits from any page" {
  var game = Sitting.new()
  _ = game.press(each_way_in())
  _ = game.resize((60, 20))
  asked = game.press("q")
  if game.state.page != :end_of_week {
    expect asked.contains("Quit?") and not game.session.has_quit()
    _ = game.press("y")
  }

  expect game.session.has_quit()
}

test "a question is still on show when the window shrinks, and answering takes no time or pay" {
  var game = Sitting.new()
  _ = game.press("wc")
  expect unwrapped(game.resize(each((60, 20), (40, 2), (200, 1))))
    .contains(Leaving.clock_off.prompt)

  // The y after a q is an answer to "Quit?", and mustn't clock her off.
  (keys, page) = each(("y", Page.payslip), ("n", Page.on_duty), ("qy", Page.on_duty))
  _ = game.press(keys)
  expect game.state.page == page and game.state.question is none
  expect game.session.has_quit() == (keys == "qy")
  expect clock_time(game.state.week.shift.now()) == "6:01" and game.state.week.total_pay() == 30
}

test "in a window that's too small, q takes the place of the question of which way" {
  var game = Sitting.new()
  _ = game.press("b")
  _ = game.resize((60, 20))
  expect game.press("q").contains("Quit?")
  _ = game.resize((80, 24))
  expect game.press(right + "n") == Sitting.new().screen()
}

test "a window that's too narrow still shows how to answer a question" {
  var game = Sitting.new()
  _ = game.press("c")
  expect game.resize((40, 10)).contains("(y/n)")
}

test "a screen of any size can be drawn" (columns: u8, rows: u8) {
  _ = Sitting.with_trams([], size: (Int(columns), Int(rows))).screen()
}

// A frame silently drops whatever doesn't fit. So these tests draw on one that's far too large, and
// measure how much of it was used.

fn drawn_lines(draw: fn(edit Frame)) -> List<Text> {
  var frame = Frame.new((2 * width, 2 * min_height))
  draw(edit frame)
  frame.text().trim_end().lines().map(line => "{line}")
}

fn too_wide(lines: [Text], columns: Int) -> List<Text> {
  lines.filter(line => tui.display_width(line) > columns)
}

fn expect_panels_to_fit(today: Shift) {
  shelters = drawn_lines((edit frame) => panels.draw_shelters(edit frame, today))
  approaching = drawn_lines((edit frame) => panels.draw_approaching(edit frame, today))
  expect too_wide(shelters + approaching, panel_width) == []
  expect max(shelters.size, approaching.size) <= panels.height
}

test "the picture, the panels and the journal fit their places all day" {
  after_each_action(each(Day.all), (out, _) => {
    picture = drawn_lines((edit frame) => scene.draw(edit frame, out.shift, Section.all, 0))
    expect too_wide(picture, width) == [] and picture.size <= scene.height
    expect_panels_to_fit(out.shift)

    // Every word of the latest news is shown, as it would be with no need to wrap.
    (_, newest) = journal.lines(out.shift, 1000, 0)
    shown = drawn_lines((edit frame) => draw_journal(edit frame, out.shift)).join(" ")
    told = newest.map(line => line.text).join(" ")
    expect shown.words().list().last_items(told.words().count()) == told.words().list()
  })
}

fn expect_news_shown(today: Shift, from: Str) {
  var page = Frame.new((width, min_height))
  draw_journal(edit page, today)
  (_, newest) = journal.lines(today, 1000, 0)
  told = newest.map(line => line.text).join(" ").cut_text(from).1 else panic("she called")
  expect page.text().words().list().last_items(told.words().count()) == told.words().list()
}

test "every call is shown in full on the smallest screen, however late the trams run" {
  day = each(Day.all)
  var rng = random.new(u32(each(0..3)))
  trams = timetable.plan_trips(edit rng, day.trips_each_way, Section.all)
    .map(trip => { Tram.new(trip, [rng.between(30, 60); 4]) })

  var today = shift_from_depot(trams)
  while not today.is_over() {
    var closing = copy today
    closing.act(:close(:east))
    if not closing.is_over() { expect_news_shown(closing, from: "Depot to Mill") }

    today.act(:telephone)
    expect_news_shown(today, from: "Depot here.")
  }
}

test "the panels fit with the longest names, and the whole shift to spare" {
  var today = Shift.new(List.filled(16, tram(:westbound, 224)), [], each(Stop.all), 3)
  direction = each(viaduct.Direction.all)
  for _ in 0..18 {
    expect_panels_to_fit(today)
    today.act(:walk(direction)) catch _ {
      today.act(:walk(:east)) catch _ {}
    }
  }
}

test "the panel fits the longest closure" {
  var today = Shift.new([], [], :junction, 3)
  helpers.repeat(edit today, :wait, 237)
  today.act(:close(:east))
  expect_panels_to_fit(today)
}

fn expect_page_to_fit(state: App) {
  lines = drawn_lines((edit frame) => draw_page(edit frame, state, 0))
  expect too_wide(lines, width) == []

  // On the smallest screen, the status line takes the last row.
  expect lines[min_height - 1..lines.size - 1].all(line => line.is_empty())
}

test "every page and leaflet fits, as the slow orders pile up" (seed: u32) {
  var state = App.new(seed)
  loop {
    for page in Page.all { expect_page_to_fit(App { ..state, page }) }
    for leaflet in Leaflet.all { expect_page_to_fit(App { ..state, leaflet }) }
    state.week = state.week.next_day() else break
  }
}

test "the header fits even if she stopped all 16 trams every other minute of the week" {
  slip = Payslip { day: each(Day.all), fast_sections: 0, stones_found: 34, forced_stops: 16 * 120 }
  runs = header(slip, shift_end, 102, 5 * slip.total())
  expect tui.row_width(runs) < width and runs[runs.size - 1].text.trim() == "Pay -114520"
}

test "every question and refusal fits" {
  state = Sitting.with_trams([]).state
  questions = Leaving.all.map(leaving => Question.confirm(leaving)) + [Question.close_which_way]
  for question in questions { expect_page_to_fit(App { ..state, question }) }
  for refusal in Refusal.all { expect_page_to_fit(App { ..state, refusal }) }
}
