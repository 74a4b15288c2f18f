// What the screen shows, and what each key does.
import extra/term_ui as ui
import extra/tui { Frame }
import ./app { App }
import ./palette
import ./scene

const width = 80
const min_height = 24
const fog_beat = 500ms

// This runs again after every key or timer, so the state only changes inside a handler.
pub fn show(edit app: App) {
  handle_keys(edit app)

  // The timer's only job is to make the view run again, so that the fog moves.
  _ = ui.every("fog", fog_beat)
  drift = ui.elapsed().ms() / fog_beat.ms()
  ui.canvas((edit screen) => draw_centered(edit screen, app, drift))
}

fn handle_keys(edit app: App) {
  if ui.is_pressed(:left) { app.shift.walk(:west) }
  if ui.is_pressed(:right) { app.shift.walk(:east) }
  if ui.is_pressed(:down) { app.shift.walk(:down) }
  if ui.is_pressed(:up) { app.shift.walk(:up) }
  if ui.is_pressed(:char('q')) { ui.quit() }
}

fn draw_centered(edit screen: Frame, app: App, drift: Int) {
  if screen.columns < width or screen.rows < min_height {
    screen.put(0, 0, "Enlarge the window", palette.plain)
    screen.put(0, 1, "to {width} by {min_height}.", palette.plain)
    return
  }

  var page = Frame.new((width, screen.rows))
  draw_shift(edit page, app, drift)
  screen.put_frame((screen.columns - width) / 2, 0, page)
}

fn draw_shift(edit page: Frame, app: App, drift: Int) {
  var picture = Frame.new((width, scene.height))
  scene.draw(edit picture, app.shift, drift)
  page.put_frame(0, 1, picture)
  page.put(1, page.rows - 1, "←→↑↓ walk  q quit", palette.faint)
}
