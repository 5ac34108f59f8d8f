// These tests run the real main on a fake terminal. Time is simulated, so waiting takes no time.
import sockets { FakeSignals }
import system { FakeEnv, FakeLog, FakeStdin, FakeStdout }
import unix { FakeTerminal }
import extra/tui
import ./screens

with Env = FakeEnv.new(),
  Log = FakeLog.new(),
  Signals = FakeSignals.new(),
  Stdin = FakeStdin { input: [], stays_open: true },
  Stdout, Console = FakeStdout.new(),
  Terminal = FakeTerminal.new()

test "q quits, and the terminal is put back" {
  // If the q were lost, the program would rightly keep running.
  run_as_written()
  Stdin.after(2s, "q")
  expect main() == 0 and Terminal.mode is :normal
  expect Stdout.out.contains("Pancake")
}

test "Ctrl-C isn't a success" {
  run_as_written()
  Stdin.after(1s, "\x03")
  expect main() == 130
}

test "the terminal is put back after SIGTERM" {
  run_as_written()  // If the signal were lost, the program would rightly keep running.
  Signals.after(1s, :term)
  _ = main()
  expect Terminal.mode is :normal and Signals.exit_signal == :term
}

test "it says so if there's no terminal" {
  Terminal.attached = false
  expect main() == 1 and Log.lines.any(line => line.contains("can't use the terminal"))
}

test "quitting says how to get the same pancake again" {
  run_as_written()
  Env.arguments = ["--seed", "-42", "--level", "3"]
  Stdin.after(1s, "]q")
  expect main() == 0 and Stdout.out.ends_with("add --seed -42 --level 4\n")
}

test "a level that doesn't exist is refused" {
  Env.arguments = ["--level", each("0", "-1", "two", "99999999999999999999")]
  expect main() == 2 and Log.lines.any(line => line.contains("--level"))
}

// Plays the keys and quits, and returns the last screen that a terminal would have shown.
fn last_screen(keys: Str) -> tui.Frame {
  Stdin.after(1s, keys)
  Stdin.after(2s, "q")
  expect main() == 0

  leave_screen = "\x1b[?1049l"
  var pane = tui.Pane.new(80, 24, 0)
  _ = pane.push(Stdout.out.cut_bytes(leave_screen).0)
  pane.frame(0)
}

test "eight guests' pieces have eight colors on a terminal that's just called xterm" {
  run_as_written()
  Env.vars["TERM"] = "xterm"
  Env.arguments = ["--seed", "3", "--level", "7"]
  numbers = screens.cells_of(last_screen("goejbmbj"))
    .filter(cell => cell.column < 45 and 0 < cell.row < 22 and cell.symbol.is_digit())
  expect Set.of(numbers.map(cell => "{cell.style.background}")).size == 8
}
