// What each key does.
import extra/term_ui as ui
import ./app { App, Leaving, Question }
import ./layout
import ./viaduct { Direction }

const rest_beat = 200ms  // for each minute of a rest

pub fn handle(edit app: App, rows: Size) {
  if app.resting == :yes { return handle_rest(edit app) }
  if app.resting is :just_ended(_) { catch_late_arrow(edit app) }
  if app.question is some(question) { return handle_answer(edit app, question) }
  if app.leaflet is not none { return close_leaflet_at_any_key(edit app) }
  if app.page == :on_duty { handle_work(edit app) }
  if ui.is_pressed(:char('?')) { app.leaflet = :help }
  if ui.is_pressed(:tab) { app.leaflet = :timetable }
  if ui.is_pressed(:enter) {
    if layout.can_switch_call(app, rows) { app.switch_call() } else { app.go_on() }
  }

  handle_quit(edit app)
}

// She can't see the game, so all that she can do is quit, cancel a question or say yes to one.
pub fn handle_while_too_small(edit app: App) {
  // No time passes, and no pay changes.
  claim identical(app.week, old app.week)

  if app.question is not none { handle_cancel(edit app) }
  if app.question is some(:confirm(leaving)) { handle_yes(edit app, leaving) }
  handle_quit(edit app)

  // This would suspend the program if nothing took it.
  _ = ui.is_pressed(:char('z'), mods: :ctrl)
}

fn handle_quit(edit app: App) {
  if ui.is_pressed(:char('q')) {
    if app.page == :end_of_week { ui.quit() } else { app.ask(:confirm(:quit)) }
  }
}

fn pressed_arrow() -> Direction? {
  if ui.is_pressed(:left) { return :west }
  if ui.is_pressed(:right) { return :east }
  if ui.is_pressed(:down) { return :down }
  if ui.is_pressed(:up) { :up } else { none }
}

fn handle_work(edit app: App) {
  if pressed_arrow() is some(direction) { app.act(:walk(direction)) }
  if ui.is_pressed(:char(' ')) { app.act(:tap) }
  if ui.is_pressed(:char('l')) { app.act(:listen) }
  if ui.is_pressed(:char('t')) { app.act(:telephone) }
  if ui.is_pressed(:char('b')) { app.ask(:close_which_way) }
  if ui.is_pressed(:char('w')) { app.act(:wait) }
  if ui.is_pressed(:char('r')) { app.rest(ui.elapsed()) }
  if ui.is_pressed(:char('s')) { app.act(:take_shelter) }
  if ui.is_pressed(:char('c')) { app.ask(:confirm(:clock_off)) }
}

fn handle_rest(edit app: App) {
  stop_rest_at_any_key(edit app)
  if app.resting == :yes and ui.every("rest", rest_beat) { app.rest(ui.elapsed()) }
}

// Keys such as Ctrl-C go on to have their usual meanings.
fn stop_rest_at_any_key(edit app: App) {
  ui.intercept_keys(event => {
    if event is :key(_, _) { app.resting = :no }
    event is :key(_, :plain)
  })
}

// Any other key goes on to have its usual meaning.
fn catch_late_arrow(edit app: App) {
  ui.intercept_keys(event => {
    is_arrow = event is :key(:left | :right | :down | :up, :plain)
    event is :key(_, _) and app.leave_rest(is_arrow, ui.elapsed())
  })
}

// Keys such as Ctrl-C keep their usual meanings.
fn close_leaflet_at_any_key(edit app: App) {
  ui.intercept_keys(event => {
    is_plain_key = event is :key(_, :plain)
    if is_plain_key { app.leaflet = none }
    is_plain_key
  })
}

fn handle_answer(edit app: App, question: Question) {
  handle_cancel(edit app)
  match question {
    :confirm(leaving) => handle_yes(edit app, leaving)
    :close_which_way => handle_which_way(edit app)
  }
}

fn handle_cancel(edit app: App) {
  if ui.is_pressed(:char('n')) or ui.is_pressed(:escape) { app.question = none }
}

fn handle_yes(edit app: App, leaving: Leaving) {
  if not ui.is_pressed(:char('y')) { return }
  app.question = none
  match leaving {
    :clock_off => app.page = :payslip
    :quit => ui.quit()
  }
}

fn handle_which_way(edit app: App) {
  direction = pressed_arrow() else return
  app.question = none
  app.act(:close(direction))
}
