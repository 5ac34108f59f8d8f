// Each pancake comes back in the next run, without whatever it wouldn't allow.
import server/scenarios { read_file, write_file }
import ./app { App }
import ./game { Attempt, Game }
import ./geometry { Cut }
import ./kitchen { Level }
import ./progress { SeedProgress }
import ./runs {
  at_home, earlier_save, frame, has_all, kill, play, press, quit, save, screen, start,
}
import ./samples { across, messy, pair_puzzle, sample_puzzle, upright }
import ./screens { level_rows }
import ./sessions { type_keys, up }
import ./stars { Award }

test "a run with no options carries on, and the last run's hint counts" with scenarios {
  at_home(() => {
    game = start("--seed 8 --level 3")
    game.type_text("ci?{each("q", "\x03")}")
    expect game.wait_for_exit(1s) is not none and read_file(save) is not none
    expect has_all(play(""), ["level 3   hints E-M", "Cuts  C-I  ?-?"])
    expect has_all(play("", "em"), ["with 1 hint! 2 stars.", "★★☆"])
  })
}

test "each seed comes back at the level where it was left" with scenarios {
  at_home(() => {
    _ = play("--seed 8", "ci\r??fpci\rci")
    game = start("--level 40")
    list = press(game, "?s")
    expect list.count("level ") == 8 + 1  // The line of keys has the word too.
    expect has_all(list, [
      "seed 8   4 stars in all",
      "level 1    ★★★",
      "level 2    ★☆☆",
      "level 3    started",
      "level 4    new",
      "level 7    new",
      "> level 40   started",
    ])

    expect press(game, "ho") == list
    expect has_all(press(game, "{up.repeat(5)}\r"), ["level 3\n", "Cuts  C-I  ?-?"])
    _ = quit(game)

    expect has_all(play("--seed 9"), ["level 1\n", "Cuts  ?-?"])
    expect play("", "s").contains("seed 9   0 stars in all")
    expect has_all(play("--seed 8"), ["level 3\n", "Cuts  C-I  ?-?"])

    before = read_file(save)
    expect has_all(play("--seed 8 --no-save"), ["level 1\n", "Cuts  ?-?"])
    expect play("--seed 8 --no-save", "?][").contains("hints D-J")
    expect read_file(save) == before
  })
}

test "after a kill, the cuts and colors are back, with nothing half picked or refused"
    with scenarios {
  at_home(() => {
    game = start("--seed 8 --level 7")
    _ = press(game, "fociaa")  // This leaves the knife where a run starts it.
    before = frame(game)
    expect press(game, "ae").contains("would go through") and press(game, "d").contains("From D")
    kill(game)

    next = start("")
    expect frame(next).runs() == before.runs() and screen(next).contains("Cuts  F-O  C-I  ?-?")
    expect has_all(press(next, "u"), ["Lifted C-I.", "Cuts  F-O  ?-?"])
  })
}

test "an earlier version's save opens with everything in it" with scenarios {
  at_home(() => {
    write_file(save, earlier_save)
    expect has_all(play(""), ["level 3   hints E-M\n", "Cuts  C-I  ?-?"])
    expect read_file(save) == earlier_save
    expect has_all(play("", "["), ["level 2 ★★☆   hints F-P\n", "Cuts  F-P  C-I"])
  })
}

test "an app that's resumed from its progress is as it was" {
  var app = App.new(8, 1)
  _ = type_keys(edit app, "ci?u]??fpci]ci" + each("]", "][", "]][[["))
  expect App.resume(8, app.progress()) == app
}

test "a cut or a hint that the pancake wouldn't allow is dropped, and the stars stay" {
  (trim, award) = (Cut.between(0, 1), Award { stars: 3, hints_seen: 0 })
  game = Game.resume(sample_puzzle(), Attempt {
    cuts: [messy, across, across, trim, upright],
    hints: [trim, across, across, messy, upright],
    cleared_hints: [upright, messy, upright, trim],
    award,
  })

  expect game.attempt()
    == Attempt { cuts: [across, trim], hints: [across, upright], cleared_hints: [upright], award }
}

test "a level whose saved cuts and hints were all dropped is new" {
  refused = Cut.between(0, 4)
  attempts: Map<Level, Attempt> = Map.of_pairs([(7, Attempt { cuts: [refused], hints: [refused] })])
  var app = App.resume(8, SeedProgress { level: each(1, 7), attempts })
  expect level_rows(type_keys(edit app, "s"))[6].ends_with("level 7 new")
}

test "resuming isn't a win just because the first of the cuts would be" {
  attempt = Attempt { cuts: [upright, across] }
  expect Game.resume(pair_puzzle(), attempt).attempt() == attempt
}

test "resuming is a win if the cuts that weren't dropped serve everyone" {
  game = Game.resume(sample_puzzle(), Attempt { cuts: [upright, messy, across], hints: [across] })
  expect game.award == Award { stars: 2, hints_seen: 1 }
}
