// Small railways, and a screen with no terminal, for the tests of several modules.
import extra/term_ui as ui
import ./app { App }
import ./palette
import ./railway { Delay, Railway, Tram }
import ./shift { Action, Shift }
import ./timetable { Heading, Trip, shift_start }
import ./viaduct { Place }
import ./view

// Returns a tram on the high line that's due to start `start` minutes into the shift.
pub fn tram(heading: Heading, start: Int, delays: [Delay; 4] = [0; 4]) -> Tram {
  Tram.new(Trip { line: :high, heading, start: shift_start + start }, delays)
}

pub fn after_minutes(trams: [Tram], minutes: Int) -> Railway {
  var truth = Railway.new(trams)
  for _ in 0..minutes { truth.advance(none) }
  truth
}

pub fn shift_from_depot(trams: [Tram], loose: [Place] = []) -> Shift {
  Shift.new(trams, loose, :depot, 3)
}

pub fn repeat(edit today: Shift, action: Action, times: Int) {
  for _ in 0..times { today.act(action) }
}

pub fn render(edit session: ui.Session, edit state: App) -> Text {
  session.render((edit provider) => with ui.View = edit provider { view.show(edit state) }).text()
}

// Presses Tab in a copy of the game, and returns the numbers of the trams whose rows are faint.
pub fn faint_trams(game: App) -> List<Int> {
  var state = copy game, session = ui.Session.new((80, 24))
  session.send_keys("\t")
  frame = session.render((edit provider) => with ui.View = edit provider { view.show(edit state) })
  faint = frame.runs().flat_map(runs => runs.filter(run => run.style == palette.faint))
  faint.filter_map(run => run.text.trim().strip_prefix("No. ")?.cut(' ').0.to_int()).sorted()
}

pub fn on_duty(today: Shift) -> App {
  var state = App.new(1)
  state.week.shift = today
  state.go_on()
  state
}
