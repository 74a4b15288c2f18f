// Joins the keys to the screen. Both go by the size of the window.
import extra/term_ui as ui
import ./app { App }
import ./keys
import ./layout

const fog_beat = 500ms

// This runs again after every key or timer, so the state only changes inside a handler.
pub fn show(edit app: App) {
  // The timer's only job is to make the view run again, so that the fog moves.
  _ = ui.every("fog", fog_beat)
  drift = ui.elapsed().ms() / fog_beat.ms()
  ui.with_size((columns, rows) => {
    if layout.is_too_small(columns, rows) {
      keys.handle_while_too_small(edit app)
      ui.canvas((edit screen) => layout.draw_too_small(edit screen, app))
    } else {
      keys.handle(edit app, rows)
      ui.canvas((edit screen) => layout.draw_centered(edit screen, app, drift))
    }
  })
}
