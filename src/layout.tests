// That everything fits in 80 by 24. A frame silently drops whatever doesn't fit, so these tests
// draw on one that's far too large, and measure how much of it was used.
import random
import ./app { Leaflet, Page, Question, Leaving }
import ./helpers { shift_from_depot, tram }
import ./outing { after_each_action }
import ./railway { Tram }
import ./sitting { Sitting }
import ./viaduct { Section, Stop }
import ./week { Day }

fn drawn_lines(draw: fn(edit Frame)) -> List<Text> {
  var frame = Frame.new((2 * width, 2 * min_height))
  draw(edit frame)
  frame.text().trim_end().lines().map(line => "{line}")
}

fn too_wide(lines: [Text], columns: Int) -> List<Text> {
  lines.filter(line => tui.display_width(line) > columns)
}

fn expect_panels_to_fit(today: Shift) {
  shelters = drawn_lines((edit frame) => panels.draw_shelters(edit frame, today))
  approaching = drawn_lines((edit frame) => panels.draw_approaching(edit frame, today))
  expect too_wide(shelters + approaching, panel_width) == []
  expect max(shelters.size, approaching.size) <= panels.height
}

test "the picture, the panels and the journal fit their places all day" {
  after_each_action(each(Day.all), (out, _) => {
    picture = drawn_lines((edit frame) => scene.draw(edit frame, out.shift, Section.all, 0))
    expect too_wide(picture, width) == [] and picture.size <= scene.height
    expect_panels_to_fit(out.shift)

    // Every word of the latest news is shown, as it would be with no need to wrap.
    (_, newest) = journal.lines(out.shift, 1000, 0)
    shown = drawn_lines((edit frame) => draw_journal(edit frame, out.shift)).join(" ")
    told = newest.map(line => line.text).join(" ")
    expect shown.words().list().last_items(told.words().count()) == told.words().list()
  })
}

fn expect_news_shown(today: Shift, from: Str) {
  var page = Frame.new((width, min_height))
  draw_journal(edit page, today)
  (_, newest) = journal.lines(today, 1000, 0)
  told = newest.map(line => line.text).join(" ").cut_text(from).1 else panic("she called")
  expect page.text().words().list().last_items(told.words().count()) == told.words().list()
}

test "every call is shown in full on the smallest screen, however late the trams run" {
  day = each(Day.all)
  var rng = random.new(u32(each(0..3)))
  trams = timetable.plan_trips(edit rng, day.trips_each_way, Section.all)
    .map(trip => { Tram.new(trip, [rng.between(30, 60); 4]) })

  var today = shift_from_depot(trams)
  while not today.is_over() {
    var closing = copy today
    closing.act(:close(:east))
    if not closing.is_over() { expect_news_shown(closing, from: "Depot to Mill") }

    today.act(:telephone)
    expect_news_shown(today, from: "Depot here.")
  }
}

test "the panels fit with the longest names, and the whole shift to spare" {
  var today = Shift.new(List.filled(16, tram(:westbound, 224)), [], each(Stop.all), 3)
  direction = each(viaduct.Direction.all)
  for _ in 0..18 {
    expect_panels_to_fit(today)
    today.act(:walk(direction)) catch _ {
      today.act(:walk(:east)) catch _ {}
    }
  }
}

test "the panel fits the longest closure" {
  var today = Shift.new([], [], :junction, 3)
  helpers.repeat(edit today, :wait, 237)
  today.act(:close(:east))
  expect_panels_to_fit(today)
}

fn expect_page_to_fit(state: App) {
  lines = drawn_lines((edit frame) => draw_page(edit frame, state, 0))
  expect too_wide(lines, width) == []

  // On the smallest screen, the status line takes the last row.
  expect lines[min_height - 1..lines.size - 1].all(line => line.is_empty())
}

test "every page and leaflet fits, as the slow orders pile up" (seed: u32) {
  var state = App.new(seed)
  loop {
    for page in Page.all { expect_page_to_fit(App { ..state, page }) }
    for leaflet in Leaflet.all { expect_page_to_fit(App { ..state, leaflet }) }
    state.week = state.week.next_day() else break
  }
}

test "the header fits even if she stopped all 16 trams every other minute of the week" {
  slip = Payslip { day: each(Day.all), fast_sections: 0, stones_found: 34, fine_count: 16 * 120 }
  runs = header(slip, shift_end, 102, 5 * slip.total())
  expect tui.row_width(runs) < width and runs[runs.size - 1].text.trim() == "Pay -114520"
}

test "every question and refusal fits" {
  state = Sitting.with_trams([]).state
  questions = Leaving.all.map(leaving => Question.confirm(leaving)) + [Question.close_which_way]
  for question in questions { expect_page_to_fit(App { ..state, question }) }
  for refusal in Refusal.all { expect_page_to_fit(App { ..state, refusal }) }
}
