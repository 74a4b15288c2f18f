// Where everything goes on the screen, and what the header and the bottom line say.
import extra/tui { Frame, Run }
import ./app { App }
import ./journal
import ./masonry { all_stones }
import ./pages
import ./palette
import ./panels
import ./refusals { Refusal }
import ./scene
import ./shift { Shift }
import ./timetable { ShiftTime, clock_time, shift_end }
import ./week { Payslip, Week }

const width = 80
const min_height = 24
const text_margin = 2
const header_gap = 3
const panel_row = 1 + scene.height + 1
const panel_width = 39
const journal_row = panel_row + panels.height + 1
const journal_width = width - 1
const highest_journal_row = 2  // below the header and a rule

pub fn is_too_small(columns: Size, rows: Size) -> Bool { columns < width or rows < min_height }

// A question can still be answered, so it has the first claim on the rows.
pub fn draw_too_small(edit screen: Frame, app: App) {
  advice = Run { text: "Enlarge the window to {width} by {min_height}. Press q to quit." }
  question = if app.question is none {
    []
  } else {
    tui.wrap([status_line(app, screen.rows)], screen.columns)
  }

  room = max(screen.rows - question.size, 0)
  for row, line in tui.wrap([advice], screen.columns).first_items(room) + question {
    screen.put_row(0, row, line)
  }
}

pub fn draw_centered(edit screen: Frame, app: App, drift: Int) {
  var page = Frame.new((width, screen.rows))
  draw_page(edit page, app, drift)
  screen.put_frame((screen.columns - width) / 2, 0, page)
}

fn draw_page(edit page: Frame, app: App, drift: Int) {
  match (app.leaflet, app.page) {
    (some(:timetable), _) => draw_text(edit page, pages.printed_timetable(app.week.shift))
    (some(:help), _) => draw_text(edit page, pages.help())
    (none, :briefing) => draw_text(edit page, pages.briefing(app.week))
    (none, :on_duty) => draw_shift(edit page, app.week, app.is_call_put_away, drift)
    (none, :payslip) => draw_text(edit page, pages.payslip(app.week))
    (none, :end_of_week) => draw_text(edit page, pages.end_of_week(app.week, app.seed))
  }

  page.put_row(1, page.rows - 1, [status_line(app, page.rows)])
}

fn status_line(app: App, rows: Size) -> Run {
  if app.question is some(question) {
    return Run { text: question.prompt(), style: palette.warning }
  }

  if app.leaflet is not none {
    return Run { text: "Press any key to go back.", style: palette.faint }
  }

  if app.resting == :yes {
    return Run { text: "Resting. Any key stops it.", style: palette.plain }
  }

  if app.page == :on_duty and app.week.shift.is_over() {
    // The hooter is the answer to every key but b.
    news: Refusal = if app.refusal == :too_late_to_close { :too_late_to_close } else { :shift_over }
    return Run { text: "{news.message} Press Enter.", style: palette.warning }
  }

  if can_switch_call(app, rows) {
    hint = if app.is_call_put_away {
      "Enter brings the call back."
    } else {
      "Enter puts the call away."
    }

    if app.refusal is some(refusal) {
      return Run { text: "{refusal.message} {hint}", style: palette.danger }
    }

    return Run { text: hint, style: palette.plain }
  }

  if app.refusal is some(refusal) { return Run { text: refusal.message, style: palette.danger } }
  shelter_key = if app.week.shift.place.is_shelter() { "r rest" } else { "s shelter" }
  keys = match app.page {
    :briefing => "Enter start work  Tab timetable  ? help  q quit"
    :on_duty => "←→↓ walk  Space tap  l listen  t phone  w wait  {shelter_key}  Tab times  ? help"
    :payslip => "Enter go home  q quit"
    :end_of_week => "q quit"
  }

  Run { text: keys, style: palette.faint }
}

// Draws each run as a paragraph.
fn draw_text(edit page: Frame, paragraphs: [Run]) {
  lines = paragraphs.flat_map(paragraph => tui.wrap([paragraph], width - 2 * text_margin))
  for row, line in lines { page.put_row(text_margin, 1 + row, line) }
}

fn draw_shift(edit page: Frame, current: Week, is_call_put_away: Bool, drift: Int) {
  sounded = current.shift.masonry.tested_count()
  page.put_row(1, 0, header(current.payslip(), current.shift.now(), sounded, current.total_pay()))
  draw_inset(edit page, (0, 1), (width, scene.height), (edit inset) => {
    scene.draw(edit inset, current.shift, current.slow_sections, drift)
  })

  panel_size = (panel_width, panels.height)
  draw_inset(edit page, (1, panel_row), panel_size, (edit inset) => {
    panels.draw_shelters(edit inset, current.shift)
  })

  draw_inset(edit page, (panel_width + 2, panel_row), panel_size, (edit inset) => {
    panels.draw_approaching(edit inset, current.shift)
  })

  draw_journal(edit page, current.shift, is_call_put_away)
}

fn draw_inset(edit page: Frame, corner: (Size, Size), size: (Int, Int), draw: fn(edit Frame)) {
  var inset = Frame.new(size)
  draw(edit inset)
  page.put_frame(corner.0, corner.1, inset)
}

fn header(slip: Payslip, now: ShiftTime, sounded: Size, pay: Int) -> List<Run> {
  clock = [
    Run { text: "{slip.day.title} {clock_time(now)}", style: palette.heading },
    Run { text: " until {clock_time(shift_end)}", style: palette.faint },
  ]

  stopped_style = if slip.fine_count > 0 { palette.danger } else { palette.plain }
  counts = [
    Run { text: "Sounded {sounded}/{all_stones().size}" },
    Run { text: "Found {slip.stones_found}" },
    Run { text: "Stopped {slip.fine_count}", style: stopped_style },
    Run { text: "Pay {pay}" },
  ]

  // The counts close up when they're long, or a debt would lose its last digits.
  room = width - 1 - tui.row_width(clock) - tui.row_width(counts)
  gap = " ".repeat(min(header_gap, room / counts.size))
  clock + counts.map(count => Run { ..count, text: gap + count.text })
}

// Returns the row where the journal has to start if all of her latest action's lines are to show.
fn journal_top(newest_lines: Size, rows: Size) -> Size {
  max(min(journal_row, rows - 1 - newest_lines), highest_journal_row)
}

// Whether her latest call is too long for the journal's usual space, while there's work to do. No
// other news is ever that long.
pub fn can_switch_call(app: App, rows: Size) -> Bool {
  if app.page != :on_duty or app.week.shift.is_over() { return false }
  (_, newest) = journal.lines(app.week.shift, journal_width, 0)
  journal_top(newest.size, rows) < journal_row
}

// Shows as many of the latest lines as there's room for. A long call covers the panels, and then
// the picture, until she puts it away or takes her next action.
fn draw_journal(edit page: Frame, today: Shift, is_call_put_away: Bool = false) {
  (older, newest) = journal.lines(today, journal_width, page.rows - journal_row)
  top = if is_call_put_away { journal_row } else { journal_top(newest.size, page.rows) }
  page.put(1, top - 1, "─".repeat(width - 2), palette.fog)
  draw_inset(edit page, (0, top), (width, page.rows - 1 - top), (edit inset) => {
    for row, line in (older + newest).last_items(inset.rows) {
      inset.put(1, row, line.text, line.style)
    }
  })
}
