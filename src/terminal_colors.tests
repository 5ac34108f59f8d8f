// The colors that each terminal is sent. These tests run the real main on a fake terminal.
import sockets { FakeSignals }
import system { FakeEnv, FakeStdin, FakeStdout }
import unix { FakeTerminal }
import extra/tui
import ./app { App }
import ./geometry
import ./main
import ./screens

with Env = FakeEnv.new(),
  Signals = FakeSignals.new(),
  Stdin = FakeStdin { input: [], stays_open: true },
  Stdout, Console = FakeStdout.new(),
  Terminal = FakeTerminal.new()

// Types on a pancake for eight and quits, and returns the last screen that the terminal showed.
fn last_screen(variables: [(Str, Str)], seed: Int, keys: Str) -> tui.Frame {
  Env.vars = Map.of(variables, ((name, value)) => (name, value))
  Env.arguments = ["--seed", "{seed}", "--level", "7", "--no-save"]
  Stdout.out = []
  Stdin.after(1s, keys)
  Stdin.after(2s, "q")
  expect main.main() == 0

  leave_screen = "\x1b[?1049l"
  screens.replay(Stdout.out.cut_bytes(leave_screen).0)
}

fn solved_screen(variables: [(Str, Str)]) -> tui.Frame { last_screen(variables, 3, "goejbmbj") }

test "eight guests' pieces have eight colors on a terminal whose 256 the library misses" {
  run_as_written()
  screen = solved_screen([("TERM", each("xterm", "screen-256color-bce", "konsole"))])
  numbers = screens.pancake_on(screen).cells.filter(cell => cell.symbol.is_digit())
  expect Set.of(numbers.map(cell => "{cell.style.background}")).size == 8
}

test "every terminal that has 256 colors shows the same screen" {
  run_as_written()
  expected = solved_screen([("TERM", "xterm-256color")])
  expect expected.text().contains("8 of 8 guests served")

  name = each("xterm", "putty", "tmux", "tmux-256color", "screen-256color", "screen.xterm-256color")
  expect solved_screen([("TERM", name)]).runs() == expected.runs()
  expect solved_screen([("TERM", "screen"), ("TMUX", "socket,1,0")]).runs() == expected.runs()
}

test "each variant of a 256color or konsole terminal shows the same screen" {
  run_as_written()
  expected = solved_screen([("TERM", "xterm-256color")])
  family = each("screen-256color", "rxvt-unicode-256color", "st256color", "256color", "konsole")
  name = family + each("", "-bce", "-bce-s", "-italic", ".linux", "2")
  expect solved_screen([("TERM", name)]).runs() == expected.runs()
}

test "a terminal that may only have 16 colors isn't sent more" {
  run_as_written()
  screen =
    solved_screen([("TERM", each("linux", "screen", "xterm-16color", "vt100", "not-konsole"))])
  expect screen.text().contains("8 of 8 guests served") and not Stdout.out.contains("8;5;")
}

test "NO_COLOR turns the colors off on any terminal" {
  run_as_written()
  screen = solved_screen([
    ("TERM", each("xterm", "xterm-256color", "linux", "screen-256color-bce", "konsole")),
    ("NO_COLOR", "1"),
  ])
  expect screen.text().contains("8 of 8 guests served")
  expect screens.cells_of(screen)
    .all(cell => cell.style.color == :usual and cell.style.background == :usual)
}

test "the clear notches are called bold under NO_COLOR, and otherwise green" {
  run_as_written()
  (variable, look) = each(("NO_COLOR", "bold"), ("OTHER", "green"))
  expect last_screen([("TERM", "xterm-256color"), (variable, "1")], 8, "d")
    .text()
    .contains("From D to where? The {look} notches are clear of toppings. Esc cancels.")
}

test "on any terminal, the notches that look as the status says are the clear ones" {
  run_as_written()
  name = each("xterm-256color", "konsole", "linux", "vt100", "dumb", "")
  screen =
    last_screen([("TERM", name), each(("NO_COLOR", "1"), ("NO_COLOR", ""), ("OTHER", "1"))], 8, "d")
  says_green = screen.text().contains("The green notches")
  expect says_green != screen.text().contains("The bold notches")
  expect says_green == screens.cells_of(screen).any(cell => cell.style.color != :usual)

  notches =
    screens.pancake_on(screen).cells.filter(cell => cell.symbol is 'A'..='P' and cell.symbol != 'D')
  expect notches.size == 15
  for notch in notches {
    var tried = App.new(8, 7)
    for letter in ['D', notch.symbol] { tried.pick(geometry.Notch(Int(letter) - 'A')) }
    is_marked = if says_green { notch.style.color != :usual } else { notch.style.bold }
    expect is_marked == (tried.game.cuts.size == 1)
  }
}
