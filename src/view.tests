// A Session runs the view with no terminal.
import random
import ./app { Leaflet, Page }
import ./helpers { shift_from_depot, tram }
import ./outing { after_each_action }
import ./railway { Tram }
import ./sitting {
  Sitting, close_east, down, escape, high_line, left, long_call, position_of, printable_keys, right,
  unwrapped, up,
}
import ./viaduct { Section, Stop }
import ./week { Day }

test "the arrows walk her along the viaduct, and down to the low line" {
  expect position_of(Sitting.with_trams([]).screen(), '@') == (3, 3)
  expect position_of(Sitting.with_trams([]).press(right.repeat(5)), '@') == (8, 3)
  expect position_of(Sitting.with_trams([]).press(right.repeat(36) + down), '@') == (40, 8)
}

test "the help says that sheds are silent" {
  expect Sitting.with_trams([]).press("?").contains("Sheds are silent.")
}

test "a refusal is shown until her next action" {
  expect Sitting.with_trams([]).press(down).contains("only fog that way")
  expect not Sitting.with_trams([]).press(down + right).contains("only fog that way")
}

test "a shift ends at ten, and keys that are still held don't skip the payslip" {
  expect Sitting.with_trams([]).press("\r").contains("Monday 6:00")
  expect Sitting.with_trams([]).press("w".repeat(250)).contains("the shift is over. Press Enter.")

  payslip = Sitting.with_trams([]).press("w".repeat(250) + "\rwww  ")
  expect payslip.contains("PAYSLIP: Monday") and payslip.contains("jolts over 1 loose stone that")
}

test "she can clock off early from a platform, once she has confirmed it" {
  expect Sitting.with_trams([]).press("c").contains("Clock off now?")
  expect Sitting.with_trams([]).press("cwn").contains("Monday 6:00")
  expect Sitting.with_trams([]).press(right + "cy").contains("only clock off from a platform")

  payslip = Sitting.with_trams([]).press(right.repeat(7) + " " + right.repeat(11) + "cy")
  expect payslip.contains("Crowns for the day                34") and payslip.contains("like silk")
}

test "the next day's briefing and picture show the slow orders" {
  expect Sitting.with_trams([]).press("cy\r").contains("Depot to Mill")
  expect high_line(Sitting.with_trams([]).press("cy\r\r"), :arches).starts_with("   █▛▘ ▝▜█slow █")
}

test "the week ends after Friday, with her pay and the seed" {
  screen = Sitting.with_trams([]).press("cy\r" + "\rcy\r".repeat(4))
  expect screen.contains("THE END OF THE WEEK") and screen.contains("--seed 1.")
  expect screen.contains("Friday     0 found, 0 stopped") and screen.contains("ticket office")
}

test "the timetable and the help open with no time passing, and any key closes them" {
  expect Sitting.with_trams([tram(:westbound, 16)])
    .press("\t")
    .contains("No. 1   6:16 Summit  6:24 Chapel  6:32 Junction  6:40 Mill    6:46 Depot")
  expect Sitting.with_trams([]).press("?").lines()[22].trim()
    == "ticks don't count on that, but you can."
  expect Sitting.with_trams([]).press(each("?w", "\t\t", "\t" + right)).contains("Monday 6:00")
}

const faint_legend = "A faint row is a tram that you know has finished."

test "the timetable only fades a tram once she knows that it has finished" {
  var game = Sitting.new()
  moments: List<(Text, Str, List<Int>)> = [
    (close_east + "w".repeat(43) + "t", "6:47", []),
    ("w".repeat(5), "6:52", [2]),
    ("w".repeat(15), "7:07", [2, 4]),
    ("t", "7:09", [1, 2, 3, 4]),
  ]

  for (keys, time, faint) in moments {
    expect game.press(keys).contains("Monday {time}") and game.faint_trams() == faint
    expect game.press("\t").contains(faint_legend)
    _ = game.press("\t")
  }
}

test "the line about faint rows fits under Friday's 16 trams" {
  screen = Sitting.new().press("cy\r\r".repeat(4) + "\t")
  expect screen.count("No. ") == 16 and screen.lines()[21].trim() == faint_legend
}

test "any keys at all leave a screen that can be drawn" (seed: u32, choices: List<u8>) {
  var game = Sitting.of(App.new(seed))
  _ = game.screen()
  for choice in choices {
    // A leaflet takes any key, and so lists none.
    events = game.session.active_events() + [:key(:enter, :plain)]
    game.session.send_event(events[choice % events.size])
    expect not game.screen().is_blank()
  }
}

test "a window that's too small says so" {
  expect Sitting.with_trams([], size: each((79, 24), (80, 23)))
    .screen()
    .contains("Enlarge the window")
  expect Sitting.with_trams([], size: (40, 10)).press("q").contains("Quit?")
}

test "keys don't play the game while the window is too small, or afterwards" {
  var game = Sitting.new()
  seen = game.press(right.repeat(2))
  _ = game.resize((60, 20))
  message = game.press("w".repeat(15) + "\tc\r")
  expect game.resize((80, 24)) == seen
  expect seen.contains("Monday 6:02") and seen.contains("Stopped 0   Pay 30")
  expect message.contains("Press q to quit.")
}

test "in a window that's too small, she can quit from the help, or leave it open" {
  var game = Sitting.new()
  help = game.press("?")
  _ = game.resize((60, 20))
  expect game.press("xq").contains("Quit?")
  expect not game.press("n").contains("Quit?")
  expect game.resize((80, 24)) == help

  _ = game.resize((60, 20))
  _ = game.press("qy")
  expect game.session.has_quit()
}

// The keys that lead to each page, with and without a leaflet, a notice or a long call on it.
fn each_way_in() -> Text {
  page =
    each("", right + down, long_call, "w".repeat(240), "cy", "cy\r", "cy\r" + "\rcy\r".repeat(4))

  page + each("", "?", "\t")
}

test "in a window that's too small, no key but q changes anything on any page" {
  var game = Sitting.new()
  seen = game.press(each_way_in())
  printable = printable_keys.filter(key => key != "q")
  for key in printable + ["\r", "\t", left, right, down, up, escape] {
    _ = game.resize(if key < "a" { (79, 24) } else { (80, 23) })
    _ = game.press(key)
    expect game.resize((80, 24)) == seen and not game.session.has_quit()
  }
}

test "in a window that's too small, q quits from any page" {
  var game = Sitting.new()
  _ = game.press(each_way_in())
  _ = game.resize((60, 20))
  asked = game.press("q")
  if game.state.page != :end_of_week {
    expect asked.contains("Quit?") and not game.session.has_quit()
    _ = game.press("y")
  }

  expect game.session.has_quit()
}

test "a question is still on show when the window shrinks, and answering takes no time or pay" {
  var game = Sitting.new()
  _ = game.press("wc")
  expect unwrapped(game.resize(each((60, 20), (40, 2), (200, 1))))
    .contains(Question.clock_off.prompt)

  // The y after a q is an answer to "Quit?", and mustn't clock her off.
  (keys, page) = each(("y", Page.payslip), ("n", Page.on_duty), ("qy", Page.on_duty))
  _ = game.press(keys)
  expect game.state.page == page and game.state.question is none
  expect game.session.has_quit() == (keys == "qy")
  expect clock_time(game.state.week.shift.now()) == "6:01" and game.state.week.total_pay() == 30
}

test "in a window that's too small, q takes the place of the question of which way" {
  var game = Sitting.new()
  _ = game.press("b")
  _ = game.resize((60, 20))
  expect game.press("q").contains("Quit?")
  _ = game.resize((80, 24))
  expect game.press(right + "n") == Sitting.new().screen()
}

test "a screen of any size can be drawn" (columns: u8, rows: u8) {
  _ = Sitting.with_trams([], size: (Int(columns), Int(rows))).screen()
}

// A frame silently drops whatever doesn't fit. So these tests draw on one that's far too large, and
// measure how much of it was used.

fn drawn_lines(draw: fn(edit Frame)) -> List<Text> {
  var frame = Frame.new((2 * width, 2 * min_height))
  draw(edit frame)
  frame.text().trim_end().lines().map(line => "{line}")
}

fn too_wide(lines: [Text], columns: Int) -> List<Text> {
  lines.filter(line => tui.display_width(line) > columns)
}

fn expect_panels_to_fit(today: Shift) {
  shelters = drawn_lines((edit frame) => panels.draw_shelters(edit frame, today))
  approaching = drawn_lines((edit frame) => panels.draw_approaching(edit frame, today))
  expect too_wide(shelters + approaching, panel_width) == []
  expect max(shelters.size, approaching.size) <= panels.height
}

test "the picture, the panels and the journal fit their places all day" {
  after_each_action(each(Day.all), (out, _) => {
    picture = drawn_lines((edit frame) => scene.draw(edit frame, out.shift, Section.all, 0))
    expect too_wide(picture, width) == [] and picture.size <= scene.height
    expect_panels_to_fit(out.shift)

    // Every word of the latest news is shown, as it would be with no need to wrap.
    (_, newest) = journal.lines(out.shift, 1000, 0)
    shown = drawn_lines((edit frame) => draw_journal(edit frame, out.shift)).join(" ")
    told = newest.map(line => line.text).join(" ")
    expect shown.words().list().last_items(told.words().count()) == told.words().list()
  })
}

fn expect_news_shown(today: Shift, from: Str) {
  var page = Frame.new((width, min_height))
  draw_journal(edit page, today)
  (_, newest) = journal.lines(today, 1000, 0)
  told = newest.map(line => line.text).join(" ").cut_text(from).1 else panic("she called")
  expect page.text().words().list().last_items(told.words().count()) == told.words().list()
}

test "every call is shown in full on the smallest screen, however late the trams run" {
  day = each(Day.all)
  var rng = random.new(u32(each(0..3)))
  trams = timetable.plan_trips(edit rng, day.trips_each_way, Section.all)
    .map(trip => { Tram.new(trip, [rng.between(30, 60); 4]) })

  var today = shift_from_depot(trams)
  while not today.is_over() {
    var closing = copy today
    closing.act(:close(:east))
    if not closing.is_over() { expect_news_shown(closing, from: "Depot to Mill") }

    today.act(:telephone)
    expect_news_shown(today, from: "Depot here.")
  }
}

test "the panels fit with the longest names, and the whole shift to spare" {
  var today = Shift.new(List.filled(16, tram(:westbound, 224)), [], each(Stop.all), 3)
  direction = each(viaduct.Direction.all)
  for _ in 0..18 {
    expect_panels_to_fit(today)
    today.act(:walk(direction)) catch _ {
      today.act(:walk(:east)) catch _ {}
    }
  }
}

test "the panel fits the longest closure" {
  var today = Shift.new([], [], :junction, 3)
  helpers.repeat(edit today, :wait, 237)
  today.act(:close(:east))
  expect_panels_to_fit(today)
}

fn expect_page_to_fit(state: App) {
  lines = drawn_lines((edit frame) => draw_page(edit frame, state, 0))
  expect too_wide(lines, width) == []

  // On the smallest screen, the status line takes the last row.
  expect lines[min_height - 1..lines.size - 1].all(line => line.is_empty())
}

test "every page and leaflet fits, as the slow orders pile up" (seed: u32) {
  var state = App.new(seed)
  loop {
    for page in Page.all { expect_page_to_fit(App { ..state, page }) }
    for leaflet in Leaflet.all { expect_page_to_fit(App { ..state, leaflet }) }
    state.week = state.week.next_day() else break
  }
}

test "the header fits even if she stopped all 16 trams every other minute of the week" {
  slip = Payslip { day: each(Day.all), fast_sections: 0, stones_found: 34, forced_stops: 16 * 120 }
  runs = header(slip, shift_end, 102, 5 * slip.total())
  expect tui.row_width(runs) < width and runs[runs.size - 1].text.trim() == "Pay -114520"
}

test "every question and refusal fits" {
  state = Sitting.with_trams([]).state
  for question in Question.all { expect_page_to_fit(App { ..state, question }) }
  for refusal in Refusal.all { expect_page_to_fit(App { ..state, notice: refusal.message }) }
}

test "a window that's too narrow still shows how to answer a question" {
  var game = Sitting.new()
  _ = game.press("c")
  expect game.resize((40, 10)).contains("(y/n)")
}
