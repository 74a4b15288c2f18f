// Types into the built program, PROGRAM, on a terminal of its own, and checks what it draws.
//
// It plays every minute of a week, standing on the track so that the trams pile up behind her.
import exec
import net
import settings
import tasks
import extra/tui

// Plays the program's output on `screen`, which is a terminal emulator, until that shows `text`.
fn wait_for(terminal: net.Conn, edit screen: tui.Pane, text: Str) {
  while not screen.frame(0).text().contains(text) {
    output = tasks.limit_waits(10s, () => terminal.next()) catch _ { none }
    _ = screen.push(output else panic("it didn't show {text}, but {screen.frame(0).text()}"))
  }
}

fn main() {
  program = settings.program("PROGRAM") else panic("PROGRAM isn't set")
  options = exec.Start {
    input: :terminal,
    output: :terminal,
    rows: 24,
    columns: 80,
    input_permit: exec.any_input(),
  }

  :started(child) = exec.start(program, options) else panic("it didn't start")
  terminal = Exec.stream(child, :input) else panic("it has no terminal")
  var screen = tui.Pane.new(80, 24, 0)
  for day in ["Monday", "Tuesday", "Wednesday", "Thursday", "Friday"] {
    wait_for(terminal, edit screen, "THE VIADUCT INSPECTOR: {day}")

    // She starts at one end or the other, and a closure or a step off the end is refused.
    terminal.add("\rb\x1b[Db\x1b[C".bytes)
    wait_for(terminal, edit screen, "is closed until 6:32.")
    terminal.add("\x1b[C\x1b[C\x1b[D{"l ".repeat(120)}".bytes)
    wait_for(terminal, edit screen, "the shift is over")
    terminal.add("\r".bytes)
    wait_for(terminal, edit screen, "PAYSLIP: {day}")
    terminal.add("\r".bytes)
  }

  wait_for(terminal, edit screen, "THE END OF THE WEEK")
  terminal.add("q".bytes)

  // Read to the end, since it can't end while the terminal's buffer is full.
  while tasks.limit_waits(10s, () => terminal.next()) is not none {}
  if not exec.wait_for_end(child) is :exited(0) { panic("it didn't end cleanly") }
}
