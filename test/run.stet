// Plays the built program, PROGRAM, on a terminal of its own: it solves a pancake of the hardest
// kind by reading the hints from the screen, and moves on to the next. It's then killed, and
// another run carries on, starts that pancake over and quits. Two more runs have the save deleted
// and replaced under them. The save has 100,000 other pancakes in it.
import exec
import io
import net
import settings
import tasks
import extra/tui

// Plays the program's output on `screen`, which is a terminal emulator, until that shows `text`.
fn wait_for(terminal: net.Conn, edit screen: tui.Pane, text: Str) {
  while screen.is_updating() or not screen.frame(0).text().contains(text) {
    output = tasks.limit_waits(10s, () => terminal.next()) catch _ { none }
    _ = screen.push(output else panic("it didn't show {text}, but {screen.frame(0).text()}"))
  }
}

// Returns the cut that the hint on the screen names, such as "B-J". The game ignores the dash.
fn hinted_cut(screen: Str) -> Text {
  (_, some(rest)) = screen.cut_text("the chef cuts ") else panic("there's no hint in {screen}")
  rest.first_bytes(3)
}

fn large_save() -> Text {
  attempt = `{"cuts":[{"from":0,"to":1}],"hints":[],"award":{"stars":2,"hints_seen":1}}`
  attempts = List.filled_by(100, index => "[{index + 1},{attempt}]").join(",")
  seeds = List.filled_by(1000, seed => "[{seed},\{\"level\":1,\"attempts\":[{attempts}]}]")
  "\{\"seeds\":[{seeds.join(",")}]}"
}

fn start() -> exec.Child {
  program = settings.text("PROGRAM") else panic("PROGRAM isn't set")
  options = exec.Start {
    input: :terminal,
    output: :terminal,
    error: :terminal,
    rows: 24,
    columns: 80,
    input_permit: exec.any_input(),
  }

  :started(child) = exec.start("{program} --save save", options) else panic("it didn't start")
  child
}

fn check_exit(child: exec.Child, terminal: net.Conn, code: Int) {
  // Read to the end, since it can't end while the terminal's buffer is full.
  while tasks.limit_waits(10s, () => terminal.next()) is not none {}
  if exec.wait_for_end(child) != :exited(code) { panic("it didn't exit with {code}") }
}

fn check_in_use() {
  child = start()
  terminal = Exec.stream(child, :input) else panic("it has no terminal")
  var screen = tui.Pane.new(80, 24, 0)
  wait_for(terminal, edit screen, "is in use")
  check_exit(child, terminal, 1)
}

fn carry_on() {
  child = start()
  terminal = Exec.stream(child, :input) else panic("it has no terminal")
  var screen = tui.Pane.new(80, 24, 0)
  wait_for(terminal, edit screen, "level 8")
  terminal.add("[".bytes)
  wait_for(terminal, edit screen, "Everyone is served, with 4 hints! 1 star.")
  terminal.add("r".bytes)
  wait_for(terminal, edit screen, "Started over.")
  terminal.add("q".bytes)
  check_exit(child, terminal, 0)
}

// Meddles with the save while a game has it open, and quits, which has to print `farewell`.
fn quit_after(farewell: Str, meddle: fn() fails io.Error) {
  child = start()
  terminal = Exec.stream(child, :input) else panic("it has no terminal")
  var screen = tui.Pane.new(80, 24, 0)
  wait_for(terminal, edit screen, "guests served")
  meddle()
  terminal.add("q".bytes)
  wait_for(terminal, edit screen, farewell)
  check_exit(child, terminal, 0)
}

fn main() {
  io.save("save", large_save())
  child = start()
  terminal = Exec.stream(child, :input) else panic("it has no terminal")
  var screen = tui.Pane.new(80, 24, 0)
  wait_for(terminal, edit screen, " of 2 guests served")
  terminal.add("]]]]]]".bytes)
  wait_for(terminal, edit screen, "level 7")
  for laid in 1..=4 {
    terminal.add("?".bytes)
    wait_for(terminal, edit screen, "the chef cuts ")
    terminal.add(hinted_cut(screen.frame(0).text()).bytes)
    if laid < 4 { wait_for(terminal, edit screen, "Type the letters") }
  }

  wait_for(terminal, edit screen, "Everyone is served, with 4 hints!")
  terminal.add("\r".bytes)
  wait_for(terminal, edit screen, "level 8")

  check_in_use()
  _ = exec.stop(child, :kill, 5s)
  carry_on()
  if io.read_text("save").count(`"stars"`) != 100_001 { panic("some stars were lost") }
  if io.read_text("save").count(`"cuts":[]`) != 1 { panic("R didn't clear just one pancake") }

  whole = io.read("save")
  quit_after("To come back", () => io.remove("save"))
  if io.read("save") != whole { panic("the deleted save wasn't written again, whole") }
  quit_after("something else changed the save", () => io.save("save", large_save()))
  if io.read_text("save") != large_save() { panic("the restored save was written over") }
}
