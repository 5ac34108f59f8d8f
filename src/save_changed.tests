// When something else changes the save during play, nothing unread is written over.
import server/scenarios { read_file, remove_file, start_command, wait, write_file }
import ./runs {
  Exit, at_home, contents, earlier_save, end, has_all, kill, play, press, quit, rename, save,
  says_changed, screen, start,
}

// What can happen while a game is open.
type Incident =
  | change
  | put_back(u8)  // one of the things that the save has held, or could
  | delete
  | empty
  | second_copy

test "a backup that's restored during play is left alone" with scenarios {
  at_home(() => {
    _ = play("--save backup --seed 8", "ci")
    backup = contents("backup")
    (seed, hint) = each((9, "hints C-G"), (8, "hints D-J"))
    game = start("--save s --seed {seed}")
    if each(true, false) { rename("backup", "s") } else { write_file("s", backup) }
    expect has_all(press(game, "?"), [hint, "Not saved"])
    expect says_changed(quit(game)) and read_file("s") == backup
    expect has_all(play("--save s --seed 8"), ["Cuts  C-I", "★★★"])
  })
}

test "a file that isn't a save at all is left alone, if it takes the save's place" with scenarios {
  at_home(() => {
    game = start("--save s --seed 9")
    write_file("s", "hello")
    expect has_all(press(game, "?"), ["hints C-G", "Not saved"])
    expect says_changed(quit(game)) and read_file("s") == "hello"
  })
}

test "quitting says that an older save was put back, even with no change since" with scenarios {
  at_home(() => {
    game = start("--save s --seed 8")
    older = contents("s")
    _ = press(game, "ci")
    write_file("s", older)
    expect says_changed(quit(game)) and read_file("s") == older
  })
}

test "an exact copy of the save is as good as the save" with scenarios {
  at_home(() => {
    game = start("--save s --seed 8")
    _ = press(game, "ci")
    write_file("copy", contents("s"))
    rename("copy", "s")
    expect not press(game, "?").contains("Not saved") and not quit(game).contains("Not saved")
    expect has_all(play("--save s"), ["Cuts  C-I", "hints D-J", "★★★"])
  })
}

test "a save that's deleted or emptied is written again, whole, on quitting" with scenarios {
  at_home(() => {
    _ = play("--save s --seed 8", "ci")
    game = start("--save s --seed 9")
    _ = press(game, "?")
    if each(true, false) { remove_file("s") } else { write_file("s", "") }
    expect not quit(game).contains("Not saved")
    expect play("--save s --seed 9").contains("hints C-G")
    expect has_all(play("--save s --seed 8"), ["Cuts  C-I", "★★★"])
  })
}

test "once the lock is deleted, the first copy doesn't erase a second one's win" with scenarios {
  at_home(() => {
    first = start("--save s --seed 9")
    remove_file("s.lock")
    _ = play("--save s --seed 8", "ci")
    expect press(first, "?").contains("Not saved") and says_changed(quit(first))
    expect has_all(play("--save s --seed 8"), ["Cuts  C-I", "★★★"])
  })
}

test "a copy of the game that's alone goes on saving without its lock" with scenarios {
  at_home(() => {
    game = start("--save s --seed 9")
    remove_file("s.lock")
    expect not press(game, "?").contains("Not saved") and not quit(game).contains("Not saved")
    expect play("--save s").contains("hints C-G")
  })
}

test "whatever is done to the save, nothing unread is written over, and no loss is silent" (
  incidents: [Incident; 6],
  exit: Exit,
) with scenarios {
  set_time_limit(120s)
  at_home(() => {
    write_file("d/s", "")
    _ = play("--save d/s --seed 8", "ci")
    game = start("--save d/s")
    var own = contents("d/s")
    var versions: List<Text> = [own, earlier_save, "hello"]
    for incident in incidents {
      before = read_file("d/s") else ""
      match incident {
        :change => {
          is_anothers = before != "" and before != own
          expect press(game, "?]").contains("Not saved") == is_anothers
          if is_anothers { expect read_file("d/s") == before } else { own = contents("d/s") }
          versions.push_unique(own)
        }
        :put_back(index) => write_file("d/s", versions[index % versions.size])
        :delete => remove_file("d/s")
        :empty => write_file("d/s", "")
        :second_copy => {
          remove_file("d/s.lock")
          second = start_command("--save d/s --seed 9", has_terminal: true)
          second.type_text("?q")
          expect second.wait_for_exit(1s) == if before == "hello" { 1 } else { 0 }
        }
      }
    }

    (before, list) = (read_file("d/s") else "", press(game, "s"))
    printed = end(game, exit)
    if before != "" and before != own {
      expect says_changed(printed) and read_file("d/s") == before
    } else {
      expect not printed.contains("Not saved")
      expect play("--save d/s", "s").lines()[1..] == list.lines()[1..]
    }
  })
}

test "of two copies that change one save at once, just one saves, and the other says so"
    with scenarios {
  at_home(() => {
    _ = play("--seed 8")
    first = start("")
    remove_file("{save}.lock")
    second = start("")
    if each(true, false) { remove_file(save) }
    simulate(only: [], () => {
      first.type_text("?")
      second.type_text("]")
      wait(1m)
    })

    is_first_saved = not screen(first).contains("Not saved")
    expect screen(second).contains("Not saved") == is_first_saved
    kill(first)
    kill(second)
    expect play("").contains(if is_first_saved { "level 1   hints D-J" } else { "level 2" })
  })
}

test "saving carries on once a file that took the save's place is deleted" with scenarios {
  at_home(() => {
    game = start("--save s --seed 8")
    write_file("s", "hello")
    expect has_all(press(game, "?"), ["hints D-J", "Not saved"])
    remove_file("s")
    shown = press(game, "dj")
    expect shown.contains(
      "Everyone is served, with 1 hint! 1 star. Press Enter for the next pancake."
    )
    expect not shown.contains("Not saved") and not quit(game).contains("Not saved")
    expect has_all(play("--save s"), ["Cuts  D-J", "hints D-J", "★☆☆"])
  })
}
