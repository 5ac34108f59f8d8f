// These tests run the real main several times, on a simulated machine with one disk.
import io
import sim
import tasks
import extra/tui
import server/scenarios {
  HostProcess, becomes_true, main_host, read_file, remove_file, run_command, start_command, wait,
  write_file,
}
import ./main
import ./screens
import ./sessions { up }

const save = "/here/.fair-cuts-of-pancake"

fn at_home(scene: fn()) {
  scenarios.run(main.main, autostart: false, settings: ["HOME=/here"], scene)
}

fn frame(game: HostProcess) -> tui.Frame { screens.replay(game.terminal_output().bytes) }

fn screen(game: HostProcess) -> Text { frame(game).text() }

// Returns the screen after these keys.
fn press(game: HostProcess, keys: Str) -> Text {
  game.type_text(keys)
  wait(1s)
  screen(game)
}

fn start(arguments: Str) -> HostProcess {
  game = start_command(arguments, has_terminal: true)
  expect becomes_true(2s, () => screen(game).contains("guests served"))
  game
}

// Returns what a game printed after it left the screen.
fn farewell(game: HostProcess) -> Text {
  (_, some(printed)) = game.terminal_output().cut_text("\x1b[?1049l") else panic("it's on screen")
  printed
}

fn quit(game: HostProcess) -> Text {
  game.type_text("q")
  expect game.wait_for_exit(1s) == 0
  farewell(game)
}

// Plays one run, and returns its last screen.
fn play(arguments: Str, keys: Str = "") -> Text {
  game = start(arguments)
  last = press(game, keys)
  _ = quit(game)
  last
}

type Exit = q | ctrl_c | terminated | hung_up

fn end(game: HostProcess, exit: Exit) -> Text {
  match exit {
    :q => return quit(game)
    :ctrl_c => game.type_text("\x03")
    :terminated => game.signal(:term)
    :hung_up => game.signal(:hup)
  }

  code = game.wait_for_exit(1s)
  expect if exit is :ctrl_c { code == 130 } else { code is not none }
  farewell(game)
}

fn kill(game: HostProcess) {
  game.signal(:kill)
  expect game.wait_for_exit(1s) is not none
}

fn set_free_bytes(count: Int) {
  main_host().edit_disk(disk => { disk.free_bytes = count })
}

fn has_all(text: Str, parts: [Str]) -> Bool { parts.all(part => text.contains(part)) }

// Expects the game to exit with 1, and to say all of this.
fn check_refused(arguments: Str, parts: [Str]) {
  game = start_command(arguments, has_terminal: true)
  expect game.wait_for_exit(2s) == 1
  expect has_all(game.terminal_output(), parts) and game.terminal_output().contains("--no-save")
}

test "a run with no options carries on, and the last run's hint counts" with scenarios {
  at_home(() => {
    game = start("--seed 8 --level 3")
    game.type_text("ci?{each("q", "\x03")}")
    expect game.wait_for_exit(1s) is not none and read_file(save) is not none
    expect has_all(play(""), ["level 3   hints E-M", "Cuts  C-I  ?-?"])
    expect has_all(play("", "em"), ["with 1 hint! 2 stars.", "★★☆"])
  })
}

test "the next run has the first win's stars" with scenarios {
  at_home(() => {
    _ = play("--seed 8 --level 1", "ci?udj")
    expect has_all(play(""), ["with no hints! 3 stars.", "★★★", "Cuts  D-J", "hints D-J"])
  })
}

test "each seed comes back at the level where it was left" with scenarios {
  at_home(() => {
    _ = play("--seed 8", "ci\r??fpci\rci")
    game = start("--level 40")
    list = press(game, "?s")
    expect list.count("level ") == 8 + 1  // The line of keys has the word too.
    expect has_all(list, [
      "seed 8   4 stars in all",
      "level 1    ★★★",
      "level 2    ★☆☆",
      "level 3    started",
      "level 4    new",
      "level 7    new",
      "> level 40   started",
    ])

    expect press(game, "ho") == list
    expect has_all(press(game, "{up.repeat(5)}\r"), ["level 3\n", "Cuts  C-I  ?-?"])
    _ = quit(game)

    expect has_all(play("--seed 9"), ["level 1\n", "Cuts  ?-?"])
    expect play("", "s").contains("seed 9   0 stars in all")
    expect has_all(play("--seed 8"), ["level 3\n", "Cuts  C-I  ?-?"])

    before = read_file(save)
    expect has_all(play("--seed 8 --no-save"), ["level 1\n", "Cuts  ?-?"])
    expect play("--seed 8 --no-save", "?][").contains("hints D-J")
    expect read_file(save) == before
  })
}

test "--new starts another seed, and keeps the others" with scenarios {
  at_home(() => {
    _ = play("--seed 8", "ci]")
    (arguments, row) = each(("--new", "> level 1 "), ("--new --level 5", "> level 5 "))
    list = play(arguments, "s")
    expect has_all(list, ["0 stars in all", row]) and not list.contains("seed 8 ")
    expect play("", "s") == list
    expect has_all(play("--seed 8", "s"), ["3 stars in all", "> level 2 "])
  })
}

test "options that clash are refused, and make no save" with scenarios {
  at_home(() => {
    result = run_command(each("--new --seed 8", "--save other --no-save"))
    expect result.exit_code == 2 and result.stderr.contains("can't be used with")
    expect main_host().edit_disk(disk => disk.files.is_empty())
  })
}

test "the game doesn't start with a save that's damaged, or can't be read or created"
    with scenarios {
  at_home(() => {
    _ = play("--seed 8", "ci")
    good = read_file(save) else panic("there's no save")
    damaged = if each(true, false) { "hello" } else { good.first_bytes(good.size / 2) }
    write_file(save, damaged)
    check_refused("", ["{save} is damaged"])
    expect read_file(save) == damaged

    check_refused("--save nowhere/save", ["nowhere/save can't be created"])
    check_refused("--save /here", ["/here can't be read"])

    write_file(save, "")
    expect play("").contains("level 1\n")
  })
}

test "with no home folder, it needs --save or --no-save" with scenarios {
  scenarios.run(main.main, autostart: false, settings: [each("HOME=", "USER=ada")], () => {
    check_refused("", ["no home folder", "--save FILE"])
    _ = play("--no-save", "?")
    expect main_host().edit_disk(disk => disk.files.is_empty())
    _ = play("--save mine --seed 8", "?")
    expect play("--save mine").contains("hints D-J")
  })
}

test "one copy has a save at a time, and one that's killed locks nobody out" with scenarios {
  at_home(() => {
    first = start("--seed 8 --level 7")
    _ = press(first, "fo")
    check_refused(each("", "--seed 9"), ["{save} is in use"])
    _ = play("--save other", "?")
    _ = play("--no-save", "?")

    _ = press(first, "ci")
    kill(first)
    expect has_all(play(""), ["level 7\n", "Cuts  F-O  C-I  ?-?"])
  })
}

test "on a full disk I play on, and Not saved shows until a change is saved" with scenarios {
  at_home(() => {
    game = start("--seed 8 --level 7")
    expect not press(game, "fo").contains("Not saved")
    set_free_bytes(0)
    expect has_all(press(game, "ci"), ["Cuts  F-O  C-I  ?-?", "Not saved"])
    if each(true, false) {
      kill(game)
      expect play("").contains("Cuts  F-O  ?-?") and not play("").contains("Not saved")
      expect has_all(play("--level 2"), ["level 2\n", "Not saved"])
    } else {
      set_free_bytes(1_000_000)
      expect press(game, "s\rae").contains("Not saved")  // None of that is a change.
      expect not press(game, "do").contains("Not saved")
      kill(game)
      expect play("").contains("Cuts  F-O  C-I  D-O  ?-?")
    }
  })
}

test "quitting says so if the last change wasn't saved" with scenarios {
  at_home(() => {
    game = start("--seed 8 --level 7")
    is_full = each(true, false)
    if is_full { set_free_bytes(0) }
    _ = press(game, "fo")
    if each(true, false) { game.type_text(each("q", "\x03")) } else { game.signal(:term) }
    expect game.wait_for_exit(1s) is not none
    expect farewell(game).contains("Not saved") == is_full
  })
}

test "after a kill, the cuts and colors are back, with nothing half picked or refused"
    with scenarios {
  at_home(() => {
    game = start("--seed 8 --level 7")
    _ = press(game, "fociaa")  // This leaves the knife where a run starts it.
    before = frame(game)
    expect press(game, "ae").contains("would go through") and press(game, "d").contains("From D")
    kill(game)

    next = start("")
    expect frame(next).runs() == before.runs() and screen(next).contains("Cuts  F-O  C-I  ?-?")
    expect has_all(press(next, "u"), ["Lifted C-I.", "Cuts  F-O  ?-?"])
  })
}

// Returns how many of two moves a screen shows: a hint, and then a cut.
fn moves_on(shown: Str) -> Int {
  Int(shown.contains("hints F-P")) + Int(shown.contains("Cuts  F-P"))
}

test "whatever fails, a pancake comes back as last seen, unless it said Not saved" with scenarios {
  set_time_limit(120s)
  at_home(() => {
    _ = play("--seed 8", "ci]")
    game = start("")
    var promised = 0
    simulate(() => {
      for keys in ["?", "fp"] {
        if game.exit_code() is not none { break }
        shown = press(game, keys)
        if not shown.contains("Not saved") { promised = max(promised, moves_on(shown)) }
      }
    })

    // A move may have been saved and not yet shown, so there can be more.
    kill(game)
    next = start("")
    expect moves_on(screen(next)) >= promised
    expect has_all(press(next, "s"), ["level 1   ★★★", "> level 2"])
  })
}

test "of several copies that start at once, just one plays" with scenarios {
  at_home(() => {
    if each(true, false) { _ = play("--seed 8") }
    copies = simulate(only: [], () => {
      started = tasks.map_index(3, seed => start_command("--seed {seed}", has_terminal: true))
      wait(1m)
      started
    })

    [playing] = copies.filter(game => game.exit_code() is none) else panic("it isn't just one")
    expect copies.count(game => game.exit_code() == 1 and screen(game).contains("in use")) == 2
    list = press(playing, "?s")
    kill(playing)
    expect play("", "s") == list
  })
}

// The game wrote this before a pancake could be started over.
const earlier_save = `{"last_seed":8,"seeds":[[8,{"level":3,"attempts":[[2,{`
  + `"cuts":[{"from":5,"to":15},{"from":2,"to":8}],"hints":[{"from":5,"to":15}],`
  + `"award":{"stars":2,"hints_seen":1}}],`
  + `[3,{"cuts":[{"from":2,"to":8}],"hints":[{"from":4,"to":12}]}]]}]]}`

test "an earlier version's save opens with everything in it" with scenarios {
  at_home(() => {
    write_file(save, earlier_save)
    expect has_all(play(""), ["level 3   hints E-M\n", "Cuts  C-I  ?-?"])
    expect read_file(save) == earlier_save
    expect has_all(play("", "["), ["level 2 ★★☆   hints F-P\n", "Cuts  F-P  C-I"])
  })
}

test "starting over is saved as it happens" with scenarios {
  at_home(() => {
    first = start("--seed 8 --level 3")
    expect press(first, "??ciem").contains("1 star.")
    expect has_all(press(first, "r]["), ["level 3 ★☆☆\n", "Cuts  ?-?  ?-?"])
    expect press(first, "ci?").contains("hints E-M\n")
    kill(first)

    second = start("")
    expect has_all(screen(second), ["level 3 ★☆☆   hints E-M\n", "Cuts  C-I  ?-?"])
    _ = press(second, "r")
    kill(second)
    expect has_all(play(""), ["level 3 ★☆☆\n", "Cuts  ?-?  ?-?"])
  })
}

test "hints that were cleared in an earlier run still count" with scenarios {
  at_home(() => {
    write_file(save, earlier_save)
    _ = play("", "r")
    expect has_all(play(""), ["level 3\n", "Cuts  ?-?  ?-?"])
    expect has_all(play("", "ciem"), ["level 3 ★★☆\n", "with 1 hint! 2 stars."])
  })
}

test "R leaves another seed's same level alone, and a level that's new again stays so"
    with scenarios {
  at_home(() => {
    _ = play("--seed 8 --level 7", "fo?")
    expect play("--seed 9 --level 7", "ab").contains("Cuts  A-B")
    _ = play("", "r")
    expect has_all(play("--seed 8"), ["level 7   hints C-I\n", "Cuts  F-O  ?-?"])
    expect has_all(play("--seed 9"), ["level 7\n", "Cuts  ?-?"])
  })
}

fn contents(path: Str) -> Text { read_file(path) else panic("{path} is missing") }

fn rename(from: Path, to: Path) {
  main_host().run_function(() => io.rename(from, to) catch e { panic("{e}") })
}

fn says_changed(printed: Str) -> Bool {
  has_all(printed, ["Not saved", "something else changed the save"])
}

test "a backup that's restored during play is left alone" with scenarios {
  at_home(() => {
    _ = play("--save backup --seed 8", "ci")
    backup = contents("backup")
    (seed, hint) = each((9, "hints C-G"), (8, "hints D-J"))
    game = start("--save s --seed {seed}")
    if each(true, false) { rename("backup", "s") } else { write_file("s", backup) }
    expect has_all(press(game, "?"), [hint, "Not saved"])
    expect says_changed(quit(game)) and read_file("s") == backup
    expect has_all(play("--save s --seed 8"), ["Cuts  C-I", "★★★"])
  })
}

test "so is a file that isn't a save at all" with scenarios {
  at_home(() => {
    game = start("--save s --seed 9")
    write_file("s", "hello")
    expect has_all(press(game, "?"), ["hints C-G", "Not saved"])
    expect says_changed(quit(game)) and read_file("s") == "hello"
  })
}

test "quitting says that an older save was put back, even with no change since" with scenarios {
  at_home(() => {
    game = start("--save s --seed 8")
    older = contents("s")
    _ = press(game, "ci")
    write_file("s", older)
    expect says_changed(quit(game)) and read_file("s") == older
  })
}

test "an exact copy of the save is as good as the save" with scenarios {
  at_home(() => {
    game = start("--save s --seed 8")
    _ = press(game, "ci")
    write_file("copy", contents("s"))
    rename("copy", "s")
    expect not press(game, "?").contains("Not saved") and not quit(game).contains("Not saved")
    expect has_all(play("--save s"), ["Cuts  C-I", "hints D-J", "★★★"])
  })
}

test "a save that's deleted or emptied is written again, whole, on quitting" with scenarios {
  at_home(() => {
    _ = play("--save s --seed 8", "ci")
    game = start("--save s --seed 9")
    _ = press(game, "?")
    if each(true, false) { remove_file("s") } else { write_file("s", "") }
    expect not quit(game).contains("Not saved")
    expect play("--save s --seed 9").contains("hints C-G")
    expect has_all(play("--save s --seed 8"), ["Cuts  C-I", "★★★"])
  })
}

test "once the lock is deleted, the first copy doesn't erase a second one's win" with scenarios {
  at_home(() => {
    first = start("--save s --seed 9")
    remove_file("s.lock")
    _ = play("--save s --seed 8", "ci")
    expect press(first, "?").contains("Not saved") and says_changed(quit(first))
    expect has_all(play("--save s --seed 8"), ["Cuts  C-I", "★★★"])
  })
}

test "a copy that's alone goes on saving without its lock" with scenarios {
  at_home(() => {
    game = start("--save s --seed 9")
    remove_file("s.lock")
    expect not press(game, "?").contains("Not saved") and not quit(game).contains("Not saved")
    expect play("--save s").contains("hints C-G")
  })
}

// What can happen while a game is open.
type Incident =
  | change
  | put_back(u8)  // one of the things that the save has held, or could
  | delete
  | empty
  | second_copy

test "whatever is done to the save, nothing unread is written over, and no loss is silent" (
  incidents: [Incident; 6],
  exit: Exit,
) with scenarios {
  set_time_limit(120s)
  at_home(() => {
    write_file("d/s", "")
    _ = play("--save d/s --seed 8", "ci")
    game = start("--save d/s")
    var own = contents("d/s")
    var versions: List<Text> = [own, earlier_save, "hello"]
    for incident in incidents {
      before = read_file("d/s") else ""
      match incident {
        :change => {
          is_anothers = before != "" and before != own
          expect press(game, "?]").contains("Not saved") == is_anothers
          if is_anothers { expect read_file("d/s") == before } else { own = contents("d/s") }
          versions.push_unique(own)
        }
        :put_back(index) => write_file("d/s", versions[index % versions.size])
        :delete => remove_file("d/s")
        :empty => write_file("d/s", "")
        :second_copy => {
          remove_file("d/s.lock")
          second = start_command("--save d/s --seed 9", has_terminal: true)
          second.type_text("?q")
          expect second.wait_for_exit(1s) == if before == "hello" { 1 } else { 0 }
        }
      }
    }

    (before, list) = (read_file("d/s") else "", press(game, "s"))
    printed = end(game, exit)
    if before != "" and before != own {
      expect says_changed(printed) and read_file("d/s") == before
    } else {
      expect not printed.contains("Not saved")
      expect play("--save d/s", "s").lines()[1..] == list.lines()[1..]
    }
  })
}

test "of two copies that change one save at once, just one saves, and the other says so"
    with scenarios {
  at_home(() => {
    _ = play("--seed 8")
    first = start("")
    remove_file("{save}.lock")
    second = start("")
    if each(true, false) { remove_file(save) }
    simulate(only: [], () => {
      first.type_text("?")
      second.type_text("]")
      wait(1m)
    })

    is_first_saved = not screen(first).contains("Not saved")
    expect screen(second).contains("Not saved") == is_first_saved
    kill(first)
    kill(second)
    expect play("").contains(if is_first_saved { "level 1   hints D-J" } else { "level 2" })
  })
}

test "quitting saves a win whose folder was away, if it's back" with scenarios {
  at_home(() => {
    write_file("d/s", "")
    game = start("--save d/s --seed 8")
    rename("d", "away")
    expect has_all(press(game, "ci"), ["★★★", "Not saved"])
    rename("away", "d")
    expect not end(game, each(:q, :ctrl_c)).contains("Not saved")
    expect has_all(play("--save d/s"), ["Cuts  C-I", "★★★"])
  })
}

type Obstacle = folder_away | full_disk | denied | failing_sync | replaced

test "however saving failed and the game ends, a win is lost only if it still can't be saved"
    with scenarios {
  at_home(() => {
    write_file("d/s", "")
    game = start("--save d/s --seed 8")
    (obstacle, own) = (each(Obstacle.all), contents("d/s"))
    match obstacle {
      :folder_away => rename("d", "away")
      :full_disk => set_free_bytes(0)
      :denied => main_host().edit_disk(disk => { disk.denied = ["d/s"] })
      :failing_sync => main_host().edit_disk(disk => { disk.syncs_before_failure = 1 })
      :replaced => write_file("d/s", earlier_save)
    }

    expect has_all(press(game, "ci"), ["★★★", "Not saved"])
    exit = each(Exit.all)
    if each(true, false) {
      printed = end(game, exit)
      expect printed.contains("Not saved") and says_changed(printed) == (obstacle is :replaced)
      return
    }

    match obstacle {
      :folder_away => rename("away", "d")
      :full_disk => set_free_bytes(1_000_000)
      :denied => main_host().edit_disk(disk => { disk.denied = [] })
      :failing_sync => main_host().edit_disk(disk => { disk.syncs_before_failure = none })
      :replaced => write_file("d/s", own)
    }

    expect not end(game, exit).contains("Not saved")
    expect has_all(play("--save d/s"), ["Cuts  C-I", "★★★"])
  })
}

test "trying again leaves alone a save that has changed since the failure" with scenarios {
  at_home(() => {
    game = start("--seed 8")
    set_free_bytes(0)
    expect press(game, "ci").contains("Not saved")
    set_free_bytes(1_000_000)
    write_file(save, earlier_save)
    expect says_changed(quit(game)) and read_file(save) == earlier_save
  })
}

test "quitting with nothing to save writes nothing, even on a full disk" with scenarios {
  at_home(() => {
    write_file(save, earlier_save)
    if each(true, false) { set_free_bytes(0) }
    expect not end(start(""), each(Exit.all)).contains("Not saved")
    expect read_file(save) == earlier_save
  })
}

test "Esc and [ that arrive together cancel, and go back a level" with scenarios {
  at_home(() => {
    game = start("--seed 8 --level 7")
    _ = press(game, "fo?d{each("", "s")}")
    expect has_all(press(game, "\x1b["), ["level 6\n", "guests served"])
    expect has_all(press(game, "r]"), ["level 7   hints C-I\n", "Cuts  F-O  ?-?"])
  })
}

test "Esc and O that arrive together cancel, and pick O" with scenarios {
  at_home(() => {
    game = start("--seed 8 --level 7")
    _ = press(game, "fo?d")
    _ = press(game, "\x1bO")
    expect has_all(press(game, "C"), ["C-O would go through a pat of butter.", "Cuts  F-O  ?-?"])
  })
}

test "an arrow that begins with those two just moves the knife, even if it comes in parts"
    with scenarios {
  at_home(() => {
    game = start("--seed 8 --level 7")
    _ = press(game, "a")
    game.type_text(each("\x1b[", "\x1bO"))
    if each(true, false) { wait(20ms) }
    expect has_all(press(game, "C "), ["level 7\n", "Cuts  A-B  ?-?"])
  })
}
