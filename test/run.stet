// Plays the built program, PROGRAM, on a terminal of its own: it solves a pancake of the hardest
// kind by reading the hints from the screen, and moves on to the next. It's then killed, and
// another run carries on, starts that pancake over and quits. Two more runs have the save deleted
// and replaced under them. The save has 100,000 other pancakes in it.
import exec
import io
import net
import settings
import tasks
import extra/tui

const columns = 80
const rows = 24

// A running copy of the game. Its output is played on `screen`, which is a terminal emulator.
type Game { child: exec.Child, terminal: net.ConnId, screen: tui.Pane }

fn Game.start() -> Game {
  program = settings.text("PROGRAM") else panic("PROGRAM isn't set")
  options = exec.Start {
    input: :terminal,
    output: :terminal,
    error: :terminal,
    rows,
    columns,
    input_permit: exec.any_input(),
  }

  :started(child) = exec.start("{program} --save save", options) else panic("it didn't start")
  terminal = Exec.stream(child, :input) else panic("it has no terminal")
  Game { child, terminal, screen: tui.Pane.new(columns, rows, 0) }
}

fn Game.text(self) -> Text { @screen.frame(0).text() }

fn Game.press(self, keys: Str) { @terminal.add(keys.bytes) }

fn Game.wait_for(edit self, text: Str) {
  while @screen.is_updating() or not @text().contains(text) {
    output = tasks.limit_waits(10s, () => @terminal.next()) catch _ { none }
    _ = @screen.push(output else panic("it didn't show {text}, but {@text()}"))
  }
}

fn Game.check_exit(self, code: Int) {
  // Read to the end, since it can't end while the terminal's buffer is full.
  while tasks.limit_waits(10s, () => @terminal.next()) is not none {}
  if exec.wait_for_end(@child) != :exited(code) { panic("it didn't exit with {code}") }
}

// Returns the cut that the hint on the screen names, such as "B-J". The game ignores the dash.
fn hinted_cut(screen: Str) -> Text {
  (_, some(rest)) = screen.cut_text("the chef cuts ") else panic("there's no hint in {screen}")
  rest.first_bytes(3)
}

fn large_save() -> Text {
  attempt = `{"cuts":[{"from":0,"to":1}],"hints":[],"award":{"stars":2,"hints_seen":1}}`
  attempts = List.filled_by(100, index => "[{index + 1},{attempt}]").join(",")
  seeds = List.filled_by(1000, seed => "[{seed},\{\"level\":1,\"attempts\":[{attempts}]}]")
  "\{\"seeds\":[{seeds.join(",")}]}"
}

fn check_in_use() {
  var game = Game.start()
  game.wait_for("is in use")
  game.check_exit(1)
}

fn carry_on() {
  var game = Game.start()
  game.wait_for("level 8")
  game.press("[")
  game.wait_for("Everyone is served, with 4 hints! 1 star.")
  game.press("r")
  game.wait_for("Started over.")
  game.press("q")
  game.check_exit(0)
}

// Meddles with the save while a game has it open, and quits, which has to print `farewell`.
fn quit_after(farewell: Str, meddle: fn() fails io.Error) {
  var game = Game.start()
  game.wait_for("guests served")
  meddle()
  game.press("q")
  game.wait_for(farewell)
  game.check_exit(0)
}

fn main() {
  io.save("save", large_save())
  var game = Game.start()
  game.wait_for(" of 2 guests served")
  game.press("]]]]]]")
  game.wait_for("level 7")
  for laid in 1..=4 {
    game.press("?")
    game.wait_for("the chef cuts ")
    game.press(hinted_cut(game.text()))
    if laid < 4 { game.wait_for("Type the letters") }
  }

  game.wait_for("Everyone is served, with 4 hints!")
  game.press("\r")
  game.wait_for("level 8")

  check_in_use()
  _ = exec.stop(game.child, :kill, 5s)
  carry_on()
  if io.read_text("save").count(`"stars"`) != 100_001 { panic("some stars were lost") }
  if io.read_text("save").count(`"cuts":[]`) != 1 { panic("R didn't clear just one pancake") }

  whole = io.read("save")
  quit_after("To come back", () => io.remove("save"))
  if io.read("save") != whole { panic("the deleted save wasn't written again, whole") }
  quit_after("something else changed the save", () => io.save("save", large_save()))
  if io.read_text("save") != large_save() { panic("the restored save was written over") }
}
