// Runs the real main, as often as a test likes, on a simulated machine with one disk.
import io
import extra/tui
import server/scenarios {
  HostProcess, becomes_true, main_host, read_file, run_command, start_command, wait, write_file,
}
import ./main
import ./screens
import ./sessions { up }

pub const save = "/here/.fair-cuts-of-pancake"

// The game wrote this before a pancake could be started over.
pub const earlier_save = `{"last_seed":8,"seeds":[[8,{"level":3,"attempts":[[2,{`
  + `"cuts":[{"from":5,"to":15},{"from":2,"to":8}],"hints":[{"from":5,"to":15}],`
  + `"award":{"stars":2,"hints_seen":1}}],`
  + `[3,{"cuts":[{"from":2,"to":8}],"hints":[{"from":4,"to":12}]}]]}]]}`

pub fn at_home(scene: fn()) {
  scenarios.run(main.main, autostart: false, settings: ["HOME=/here"], scene)
}

pub fn frame(game: HostProcess) -> tui.Frame { screens.replay(game.terminal_output().bytes) }

pub fn screen(game: HostProcess) -> Text { frame(game).text() }

// Returns the screen after these keys.
pub fn press(game: HostProcess, keys: Str) -> Text {
  game.type_text(keys)
  wait(1s)
  screen(game)
}

pub fn start(arguments: Str) -> HostProcess {
  game = start_command(arguments, has_terminal: true)
  expect becomes_true(2s, () => screen(game).contains("guests served"))
  game
}

// Returns what a game printed after it left the screen.
pub fn farewell(game: HostProcess) -> Text {
  (_, some(printed)) = game.terminal_output().cut_text("\x1b[?1049l") else panic("it's on screen")
  printed
}

pub fn quit(game: HostProcess) -> Text {
  game.type_text("q")
  expect game.wait_for_exit(1s) == 0
  farewell(game)
}

// Plays one run, and returns its last screen.
pub fn play(arguments: Str, keys: Str = "") -> Text {
  game = start(arguments)
  last = press(game, keys)
  _ = quit(game)
  last
}

pub type Exit = q | ctrl_c | terminated | hung_up

pub fn end(game: HostProcess, exit: Exit) -> Text {
  match exit {
    :q => return quit(game)
    :ctrl_c => game.type_text("\x03")
    :terminated => game.signal(:term)
    :hung_up => game.signal(:hup)
  }

  code = game.wait_for_exit(1s)
  expect if exit is :ctrl_c { code == 130 } else { code is not none }
  farewell(game)
}

pub fn kill(game: HostProcess) {
  game.signal(:kill)
  expect game.wait_for_exit(1s) is not none
}

pub fn has_all(text: Str, parts: [Str]) -> Bool { parts.all(part => text.contains(part)) }

pub fn contents(path: Str) -> Text { read_file(path) else panic("{path} is missing") }

pub fn rename(from: Path, to: Path) {
  main_host().run_function(() => io.rename(from, to) catch e { panic("{e}") })
}

pub fn says_changed(printed: Str) -> Bool {
  has_all(printed, ["Not saved", "something else changed the save"])
}

test "a run with no options carries on, and the last run's hint counts" with scenarios {
  at_home(() => {
    game = start("--seed 8 --level 3")
    game.type_text("ci?{each("q", "\x03")}")
    expect game.wait_for_exit(1s) is not none and read_file(save) is not none
    expect has_all(play(""), ["level 3   hints E-M", "Cuts  C-I  ?-?"])
    expect has_all(play("", "em"), ["with 1 hint! 2 stars.", "★★☆"])
  })
}

test "each seed comes back at the level where it was left" with scenarios {
  at_home(() => {
    _ = play("--seed 8", "ci\r??fpci\rci")
    game = start("--level 40")
    list = press(game, "?s")
    expect list.count("level ") == 8 + 1  // The line of keys has the word too.
    expect has_all(list, [
      "seed 8   4 stars in all",
      "level 1    ★★★",
      "level 2    ★☆☆",
      "level 3    started",
      "level 4    new",
      "level 7    new",
      "> level 40   started",
    ])

    expect press(game, "ho") == list
    expect has_all(press(game, "{up.repeat(5)}\r"), ["level 3\n", "Cuts  C-I  ?-?"])
    _ = quit(game)

    expect has_all(play("--seed 9"), ["level 1\n", "Cuts  ?-?"])
    expect play("", "s").contains("seed 9   0 stars in all")
    expect has_all(play("--seed 8"), ["level 3\n", "Cuts  C-I  ?-?"])

    before = read_file(save)
    expect has_all(play("--seed 8 --no-save"), ["level 1\n", "Cuts  ?-?"])
    expect play("--seed 8 --no-save", "?][").contains("hints D-J")
    expect read_file(save) == before
  })
}

test "--new starts another seed, and keeps the others" with scenarios {
  at_home(() => {
    _ = play("--seed 8", "ci]")
    (arguments, row) = each(("--new", "> level 1 "), ("--new --level 5", "> level 5 "))
    list = play(arguments, "s")
    expect has_all(list, ["0 stars in all", row]) and not list.contains("seed 8 ")
    expect play("", "s") == list
    expect has_all(play("--seed 8", "s"), ["3 stars in all", "> level 2 "])
  })
}

test "options that clash are refused, and make no save" with scenarios {
  at_home(() => {
    result = run_command(each("--new --seed 8", "--save other --no-save"))
    expect result.exit_code == 2 and result.stderr.contains("can't be used with")
    expect main_host().edit_disk(disk => disk.files.is_empty())
  })
}

test "after a kill, the cuts and colors are back, with nothing half picked or refused"
    with scenarios {
  at_home(() => {
    game = start("--seed 8 --level 7")
    _ = press(game, "fociaa")  // This leaves the knife where a run starts it.
    before = frame(game)
    expect press(game, "ae").contains("would go through") and press(game, "d").contains("From D")
    kill(game)

    next = start("")
    expect frame(next).runs() == before.runs() and screen(next).contains("Cuts  F-O  C-I  ?-?")
    expect has_all(press(next, "u"), ["Lifted C-I.", "Cuts  F-O  ?-?"])
  })
}

test "an earlier version's save opens with everything in it" with scenarios {
  at_home(() => {
    write_file(save, earlier_save)
    expect has_all(play(""), ["level 3   hints E-M\n", "Cuts  C-I  ?-?"])
    expect read_file(save) == earlier_save
    expect has_all(play("", "["), ["level 2 ★★☆   hints F-P\n", "Cuts  F-P  C-I"])
  })
}
