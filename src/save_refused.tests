// The game doesn't start with a save that it can't use, or that another copy has open.
import tasks
import server/scenarios { main_host, read_file, start_command, wait, write_file }
import ./main
import ./runs { at_home, has_all, kill, play, press, save, screen, start }

// Expects the game to exit with 1, and to say all of this.
fn check_refused(arguments: Str, parts: [Str]) {
  game = start_command(arguments, has_terminal: true)
  expect game.wait_for_exit(2s) == 1
  expect has_all(game.terminal_output(), parts) and game.terminal_output().contains("--no-save")
}

test "the game doesn't start with a save that's damaged, or can't be read or created"
    with scenarios {
  at_home(() => {
    _ = play("--seed 8", "ci")
    good = read_file(save) else panic("there's no save")
    damaged = if each(true, false) { "hello" } else { good.first_bytes(good.size / 2) }
    write_file(save, damaged)
    check_refused("", ["{save} is damaged"])
    expect read_file(save) == damaged

    check_refused("--save nowhere/save", ["nowhere/save can't be created"])
    check_refused("--save /here", ["/here can't be read"])

    write_file(save, "")
    expect play("").contains("level 1\n")
  })
}

test "with no home folder, the game needs --save or --no-save" with scenarios {
  scenarios.run(main.main, autostart: false, settings: [each("HOME=", "USER=ada")], () => {
    check_refused("", ["no home folder", "--save FILE"])
    _ = play("--no-save", "?")
    expect main_host().edit_disk(disk => disk.files.is_empty())
    _ = play("--save mine --seed 8", "?")
    expect play("--save mine").contains("hints D-J")
  })
}

test "one copy has a save at a time, and one that's killed locks nobody out" with scenarios {
  at_home(() => {
    first = start("--seed 8 --level 7")
    _ = press(first, "fo")
    check_refused(each("", "--seed 9"), ["{save} is in use"])
    _ = play("--save other", "?")
    _ = play("--no-save", "?")

    _ = press(first, "ci")
    kill(first)
    expect has_all(play(""), ["level 7\n", "Cuts  F-O  C-I  ?-?"])
  })
}

test "of several copies that start at once, just one plays" with scenarios {
  at_home(() => {
    if each(true, false) { _ = play("--seed 8") }
    copies = simulate(only: [], () => {
      started = tasks.map_index(3, seed => start_command("--seed {seed}", has_terminal: true))
      wait(1m)
      started
    })

    [playing] = copies.filter(game => game.exit_code() is none) else panic("it isn't just one")
    expect copies.count(game => game.exit_code() == 1 and screen(game).contains("in use")) == 2
    list = press(playing, "?s")
    kill(playing)
    expect play("", "s") == list
  })
}
