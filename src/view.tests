// A Session runs the view with no terminal.

const right = "\x1b[C"
const down = "\x1b[B"

// Returns the text on the screen after these keys are typed.
fn screen_after(keys: Str, size: (Int, Int) = (80, 24)) -> Text {
  var app = App.new(), session = ui.Session.new(size)
  session.send_keys(keys)
  frame = session.render((edit provider) => with ui.View = edit provider { show(edit app) })
  frame.text()
}

// Returns the column and row where `char` first appears.
fn position_of(screen: Str, char: Char) -> (Int, Int)? {
  for row, line in screen.lines() {
    if line.char_list().find(char) is some(column) { return (column, row) }
  }

  none
}

test "the arrows walk her along the viaduct, and down to the low line" {
  expect position_of(screen_after(""), '@') == (3, 3)
  expect position_of(screen_after(right.repeat(5)), '@') == (8, 3)
  expect position_of(screen_after(right.repeat(36) + down), '@') == (40, 8)
}

test "a window that's too small says so" {
  expect screen_after("", each((79, 24), (80, 23))).contains("Enlarge the window")
}

test "a screen of any size can be drawn" (columns: u8, rows: u8) {
  _ = screen_after("", (Int(columns), Int(rows)))
}
