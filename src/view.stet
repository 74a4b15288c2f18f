// What the screen shows, and what each key does.
import extra/term_ui as ui
import extra/tui { Frame }
import ./app { App }
import ./journal
import ./masonry { all_stones }
import ./palette
import ./panels
import ./scene
import ./shift { Shift }
import ./timetable { clock_time, shift_end }

const width = 80
const min_height = 24
const panel_row = 1 + scene.height + 1
const panel_width = 38
const journal_row = panel_row + panels.height + 1
const fog_beat = 500ms

// This runs again after every key or timer, so the state only changes inside a handler.
pub fn show(edit app: App) {
  handle_keys(edit app)

  // The timer's only job is to make the view run again, so that the fog moves.
  _ = ui.every("fog", fog_beat)
  drift = ui.elapsed().ms() / fog_beat.ms()
  ui.canvas((edit screen) => draw_centered(edit screen, app, drift))
}

fn handle_keys(edit app: App) {
  if ui.is_pressed(:left) { app.act(:walk(:west)) }
  if ui.is_pressed(:right) { app.act(:walk(:east)) }
  if ui.is_pressed(:down) { app.act(:walk(:down)) }
  if ui.is_pressed(:up) { app.act(:walk(:up)) }
  if ui.is_pressed(:char(' ')) { app.act(:tap) }
  if ui.is_pressed(:char('l')) { app.act(:listen) }
  if ui.is_pressed(:char('t')) { app.act(:telephone) }
  if ui.is_pressed(:char('w')) { app.act(:wait) }
  if ui.is_pressed(:char('s')) { app.act(:take_shelter) }
  if ui.is_pressed(:char('q')) { ui.quit() }
}

fn draw_centered(edit screen: Frame, app: App, drift: Int) {
  if screen.columns < width or screen.rows < min_height {
    screen.put(0, 0, "Enlarge the window", palette.plain)
    screen.put(0, 1, "to {width} by {min_height}.", palette.plain)
    return
  }

  var page = Frame.new((width, screen.rows))
  draw_shift(edit page, app, drift)
  screen.put_frame((screen.columns - width) / 2, 0, page)
}

fn draw_shift(edit page: Frame, app: App, drift: Int) {
  draw_header(edit page, app.shift)
  draw_inset(
    edit page,
    (0, 1),
    (width, scene.height),
    (edit inset) => scene.draw(edit inset, app.shift, drift),
  )
  draw_inset(
    edit page,
    (1, panel_row),
    (panel_width, panels.height),
    (edit inset) => panels.draw_shelters(edit inset, app.shift),
  )
  draw_journal(edit page, app.shift)
  if app.refusal is some(refusal) {
    page.put(1, page.rows - 1, refusal.message, palette.danger)
  } else {
    page.put(
      1,
      page.rows - 1,
      "←→↑↓ walk  space tap  l listen  t phone  w wait  s shelter  q quit",
      palette.faint,
    )
  }
}

fn draw_inset(edit page: Frame, corner: (Size, Size), size: (Int, Int), draw: fn(edit Frame)) {
  var inset = Frame.new(size)
  draw(edit inset)
  page.put_frame(corner.0, corner.1, inset)
}

fn draw_header(edit page: Frame, today: Shift) {
  page.put(1, 0, clock_time(today.now()), palette.heading)
  page.append("  until {clock_time(shift_end)}", palette.faint)
  page.append("   Sounded {today.masonry.tested_count()}/{all_stones().size}", palette.plain)
  page.append("   Found {today.masonry.chalked.size}", palette.plain)
  page.append("   Trams stopped {today.forced_stops}", palette.plain)
}

// Shows as many of the latest lines as there's room for. A long call covers the panels until her
// next action.
fn draw_journal(edit page: Frame, today: Shift) {
  (older, newest) = journal.lines(today)
  end = page.rows - 1
  top = max(min(journal_row, end - newest.size), panel_row)
  page.put(1, top - 1, "─".repeat(width - 2), palette.fog)
  draw_inset(edit page, (0, top), (width, end - top), (edit inset) => {
    for row, line in (older + newest).last_items(inset.rows) {
      inset.put(1, row, line.text, line.style)
    }
  })
}
