// These tests run the real main on a fake terminal. Time is simulated, so waiting takes no time.
import sockets { FakeSignals }
import system { FakeEnv, FakeLog, FakeStdin, FakeStdout }
import unix { FakeTerminal }
import extra/tui

with Env = FakeEnv.new(),
  Log = FakeLog.new(),
  Signals = FakeSignals.new(),
  Stdin = FakeStdin { input: [], stays_open: true },
  Stdout, Console = FakeStdout.new(),
  Terminal = FakeTerminal.new()

test "q and y quit, and the terminal is put back" {
  // If the q were lost, the program would rightly keep running.
  run_as_written()
  Stdin.after(1s, "\r")
  Stdin.after(2s, "qy")
  expect main() == 0 and Terminal.mode is :normal
  expect Stdout.out.contains("Junction")
}

test "Ctrl-C isn't a success" {
  run_as_written()
  Stdin.after(1s, "\x03")
  expect main() == 130
}

fn resize_after(time: Duration, columns: Int, rows: Int) {
  Terminal.after(time, columns, rows)
  Signals.after(time, :winch)
}

// Returns what was on the screen just before the program first gave the terminal back.
fn last_screen() -> Text {
  var pane = tui.Pane.new(80, 24, 0)
  _ = pane.push(Stdout.out.cut_bytes("\x1b[?1049l").0)
  pane.frame(0).text()
}

test "keys that are typed into a small terminal are dropped, even Ctrl-Z" {
  run_as_written()
  Stdin.after(1s, "\r")
  resize_after(2s, 60, 20)
  Stdin.after(3s, "www\x1a")
  resize_after(4s, 80, 24)
  Stdin.after(5s, "w")
  Stdin.after(6s, "\x03")
  expect main() == 130 and last_screen().contains("Monday 6:01")
}

test "Ctrl-C works in a terminal that's too small from the start" {
  run_as_written()
  Terminal.rows = 23
  Stdin.after(1s, "\x03")
  expect main() == 130 and last_screen().contains("Enlarge the window")
}

test "a rest runs by itself until a key, and one that's typed behind that key starts afresh" {
  run_as_written()
  Env.arguments = ["--seed", "3"]
  Stdin.after(1s, "\rr")
  Stdin.after(1950ms, "qr")
  Stdin.after(2100ms, "q")
  Stdin.after(9s, "\x03")
  expect main() == 130 and last_screen().contains("Monday 6:06")
}

test "an arrow only walks her if it comes more than half a second after a rest has ended" {
  run_as_written()
  Env.arguments = ["--seed", "3"]
  Stdin.after(1s, "\rb\x1b[Cr")  // This rest ends 5.8 seconds later, at 6:32.
  (time, clock) = each((6900ms, "6:32"), (7290ms, "6:32"), (7310ms, "6:33"))
  Stdin.after(time, "\x1b[C")
  Stdin.after(9s, "\x03")
  expect main() == 130 and last_screen().contains("Monday {clock}")
}

test "Ctrl-C works during a rest" {
  run_as_written()
  Env.arguments = ["--seed", "3"]
  Stdin.after(1s, "\rr")
  Stdin.after(1900ms, "\x03")
  expect main() == 130 and last_screen().contains("Monday 6:05")
}

test "no time passes in a rest while the terminal is small, and none is made up afterwards" {
  run_as_written()
  Env.arguments = ["--seed", "3"]
  Stdin.after(1s, "\rr")
  resize_after(2s, 60, 20)  // This is just before the sixth minute is due.
  resize_after(9s, 80, 24)
  Stdin.after(9500ms, "\x03")
  expect main() == 130 and last_screen().contains("Monday 6:07")
}

test "the terminal is put back after SIGTERM" {
  run_as_written()  // If the signal were lost, the program would rightly keep running.
  Signals.after(1s, :term)
  _ = main()
  expect Terminal.mode is :normal and Signals.exit_signal == :term
}

test "it says so if there's no terminal" {
  Terminal.attached = false
  expect main() == 1 and Log.lines.any(line => line.contains("can't use the terminal"))
}

test "a seed chooses the week, and is shown at its end" {
  run_as_written()
  Env.arguments = ["--seed", "4242"]
  Stdin.after(1s, "\rcy\r".repeat(5))
  Stdin.after(2s, "q")
  expect main() == 0 and Stdout.out.contains("4242")
}

test "a seed that's out of range is refused" {
  Env.arguments = ["--seed", each("-1", "4294967296", "fog")]
  expect main() == 2
}
