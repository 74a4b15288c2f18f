// The game with no terminal: how a test opens it, types into it and reads its screen.
import extra/term_ui as ui
import ./app { App }
import ./helpers { render }

pub const left = "\x1b[D"
pub const right = "\x1b[C"
pub const down = "\x1b[B"
pub const up = "\x1b[A"
pub const escape = "\x1b"
pub const printable_keys: List<Text> = List.filled_by(95, i => "{Char(u8(32 + i))}")

// Shift-→, Alt-w and Ctrl-A.
pub const modified_keys: List<Text> = ["\x1b[1;2C", "\x1bw", "\x01"]

pub const close_east: Text = "b" + right

// On Monday of seed 3, these keys hold up the line until 8:30, and then telephone the depot.
pub const long_call: Text = right + "w".repeat(149) + left + "t"

// A game that's kept open between keys.
pub data Sitting { state: App, session: ui.Session }

pub fn Sitting.of(state: App) -> Sitting { Sitting { state, session: ui.Session.new((80, 24)) } }

// Starts Monday's shift, at 80 by 24.
pub fn Sitting.new(seed: u32 = 3) -> Sitting {
  var game = Sitting.of(App.new(seed))
  _ = game.press("\r")
  game
}

// Returns the text on the screen after these keys.
pub fn Sitting.press(edit self, keys: Str) -> Text {
  @session.send_keys(keys)
  render(edit @session, edit @state)
}

pub fn Sitting.press_after(edit self, pause: Duration, keys: Str) -> Text {
  @session.advance(pause)
  @press(keys)
}

pub fn Sitting.resize(edit self, size: (Int, Int)) -> Text {
  @session.resize(size)
  @press("")
}

// Returns the text on the screen after this many fifths of a second with no key.
pub fn Sitting.watch(edit self, beats: Int) -> Text {
  for _ in 0..beats { _ = @press_after(200ms, "") }
  @press("")
}

pub fn bottom_line(screen: Str) -> Text { "{screen.lines().last() else ""}".trim() }

// Returns the text with its lines run together, and one space between words.
pub fn unwrapped(screen: Str) -> Text { screen.words().list().join(" ") }

// Returns the column and row where `char` first appears.
pub fn position_of(screen: Str, char: Char) -> (Int, Int)? {
  for row, line in screen.lines() {
    if line.char_list().find(char) is some(column) { return (column, row) }
  }

  none
}
