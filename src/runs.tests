// Runs the real main, as often as a test likes, on a simulated machine with one disk.
import io
import extra/tui
import server/scenarios { HostProcess, becomes_true, main_host, read_file, start_command, wait }
import ./main
import ./screens

pub const save = "/here/.fair-cuts-of-pancake"

// The game wrote this before a pancake could be started over.
pub const earlier_save = `{"last_seed":8,"seeds":[[8,{"level":3,"attempts":[[2,{`
  + `"cuts":[{"from":5,"to":15},{"from":2,"to":8}],"hints":[{"from":5,"to":15}],`
  + `"award":{"stars":2,"hints_seen":1}}],`
  + `[3,{"cuts":[{"from":2,"to":8}],"hints":[{"from":4,"to":12}]}]]}]]}`

pub fn at_home(scene: fn()) {
  scenarios.run(main.main, autostart: false, settings: ["HOME=/here"], scene)
}

pub fn frame(game: HostProcess) -> tui.Frame { screens.replay(game.terminal_output().bytes) }

pub fn screen(game: HostProcess) -> Text { frame(game).text() }

// Returns the screen after these keys.
pub fn press(game: HostProcess, keys: Str) -> Text {
  game.type_text(keys)
  wait(1s)
  screen(game)
}

pub fn start(arguments: Str) -> HostProcess {
  game = start_command(arguments, has_terminal: true)
  expect becomes_true(2s, () => screen(game).contains("guests served"))
  game
}

// Returns what a game printed after it left the screen.
pub fn farewell(game: HostProcess) -> Text {
  (_, some(printed)) = game.terminal_output().cut_text("\x1b[?1049l") else panic("it's on screen")
  printed
}

pub fn quit(game: HostProcess) -> Text {
  game.type_text("q")
  expect game.wait_for_exit(1s) == 0
  farewell(game)
}

// Plays one run, and returns its last screen.
pub fn play(arguments: Str, keys: Str = "") -> Text {
  game = start(arguments)
  last = press(game, keys)
  _ = quit(game)
  last
}

pub type Exit = q | ctrl_c | terminated | hung_up

pub fn end(game: HostProcess, exit: Exit) -> Text {
  match exit {
    :q => return quit(game)
    :ctrl_c => game.type_text("\x03")
    :terminated => game.signal(:term)
    :hung_up => game.signal(:hup)
  }

  code = game.wait_for_exit(1s)
  expect if exit is :ctrl_c { code == 130 } else { code is not none }
  farewell(game)
}

pub fn kill(game: HostProcess) {
  game.signal(:kill)
  expect game.wait_for_exit(1s) is not none
}

pub fn has_all(text: Str, parts: [Str]) -> Bool { parts.all(part => text.contains(part)) }

pub fn contents(path: Str) -> Text { read_file(path) else panic("{path} is missing") }

pub fn rename(from: Path, to: Path) {
  main_host().run_function(() => io.rename(from, to) catch e { panic("{e}") })
}

pub fn says_changed(printed: Str) -> Bool {
  has_all(printed, ["Not saved", "something else changed the save"])
}
