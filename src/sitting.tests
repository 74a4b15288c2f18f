// The game with no terminal: how a test opens it, types into it and reads its screen.
import extra/term_ui as ui
import extra/tui { Frame }
import ./app { App }
import ./helpers { shift_from_depot }
import ./palette
import ./railway { Tram }
import ./shift { Shift }
import ./viaduct { Place }
import ./view

pub const left = "\x1b[D"
pub const right = "\x1b[C"
pub const down = "\x1b[B"
pub const up = "\x1b[A"
pub const escape = "\x1b"
pub const printable_keys: List<Text> = List.filled_by(95, i => "{Char(u8(32 + i))}")

// Shift-→, Alt-w and Ctrl-A.
pub const modified_keys: List<Text> = ["\x1b[1;2C", "\x1bw", "\x01"]

pub const close_east: Text = "b" + right

// On Monday of seed 3, these keys hold up the line until 8:30, and then telephone the depot.
pub const long_call: Text = right + "w".repeat(149) + left + "t"

// A game that's kept open between keys.
pub data Sitting { state: App, session: ui.Session }

pub fn Sitting.of(state: App, size: (Int, Int) = (80, 24)) -> Sitting {
  Sitting { state, session: ui.Session.new(size) }
}

// Starts a week, and goes past Monday's briefing.
pub fn Sitting.new(seed: u32 = 3) -> Sitting {
  var game = Sitting.of(App.new(seed))
  _ = game.press("\r")
  game
}

// Takes up this shift in place of Monday's, in the week of seed 1.
pub fn Sitting.on_duty(today: Shift, size: (Int, Int) = (80, 24)) -> Sitting {
  var state = App.new(1)
  state.week.shift = today
  state.go_on()
  Sitting.of(state, size)
}

// Starts at the Depot, with just these trams, and one loose stone at step 7.
pub fn Sitting.with_trams(trams: [Tram], size: (Int, Int) = (80, 24)) -> Sitting {
  Sitting.on_duty(shift_from_depot(trams, [Place.on(:high, 7)]), size)
}

// Returns the screen after these keys, with its colors.
fn Sitting.frame_after(edit self, keys: Str) -> Frame {
  @session.send_keys(keys)
  @session.render((edit provider) => with ui.View = edit provider { view.show(edit @state) })
}

// Returns the text on the screen after these keys.
pub fn Sitting.press(edit self, keys: Str) -> Text { @frame_after(keys).text() }

pub fn Sitting.screen(edit self) -> Text { @press("") }

pub fn Sitting.press_after(edit self, pause: Duration, keys: Str) -> Text {
  @session.advance(pause)
  @press(keys)
}

pub fn Sitting.resize(edit self, size: (Int, Int)) -> Text {
  @session.resize(size)
  @screen()
}

// Returns the text on the screen after this many fifths of a second with no key.
pub fn Sitting.watch(edit self, beats: Int) -> Text {
  for _ in 0..beats { _ = @press_after(200ms, "") }
  @screen()
}

// Presses Tab in a copy of the game, and returns the numbers of the trams whose rows are faint.
pub fn Sitting.faint_trams(self) -> List<Int> {
  rows = Sitting.of(@state).frame_after("\t").runs()
  faint = rows.flat_map(runs => runs.filter(run => run.style == palette.faint))
  faint.filter_map(run => run.text.trim().strip_prefix("No. ")?.cut(' ').0.to_int()).sorted()
}

// The rows and columns below are the tests' own, so that a slip in the layout's can't be in both.

pub fn top_line(screen: Str) -> Text { screen.lines()[0] }

pub fn bottom_line(screen: Str) -> Text { "{screen.lines().last() else ""}".trim() }

// The rows that each line of the viaduct is drawn in, from top to bottom.
pub type Layer = marks | fittings | track | deck | arches

pub const high_line_row = 1
pub const low_line_row = 6

pub fn high_line(screen: Str, layer: Layer) -> Text { screen.lines()[high_line_row + Int(layer)] }

pub fn low_line(screen: Str, layer: Layer) -> Text { screen.lines()[low_line_row + Int(layer)] }

pub table Panel | first_column: Size | end_column: Size {
  shelter       | 1                  | 40
  to_pass_here  | 41                 | 80
}

const first_panel_row = 13
const rows_per_panel = 4

// Returns the rows below a panel's heading. The last of SHELTER's is about closures.
pub fn panel_rows(screen: Str, panel: Panel) -> List<Text> {
  screen.lines()[first_panel_row..first_panel_row + rows_per_panel].map(line => {
    cells = line.pad_end(80).char_list()[panel.first_column..panel.end_column]
    cells.map(cell => "{cell}").join("").trim_end()
  })
}

// A long call starts higher than this.
pub const first_journal_row = 18

// Returns the rows between the rule below the panels and the bottom line.
pub fn journal_rows(screen: Str) -> List<Text> {
  lines = screen.lines()
  lines[first_journal_row..lines.size - 1].map(line => "{line}")
}

// Returns the text with its lines run together, and one space between words.
pub fn unwrapped(screen: Str) -> Text { screen.words().list().join(" ") }

// Returns the column and row where `char` first appears.
pub fn position_of(screen: Str, char: Char) -> (Int, Int)? {
  for row, line in screen.lines() {
    if line.char_list().find(char) is some(column) { return (column, row) }
  }

  none
}
