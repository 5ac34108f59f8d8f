// When a write fails, the game plays on, says "Not saved", and tries again.
import io
import server/scenarios { main_host, read_file, write_file }
import ./app { App }
import ./runs {
  Exit, at_home, contents, earlier_save, end, farewell, has_all, kill, play, press, quit, rename,
  save, says_changed, screen, start,
}
import ./screens { large_screen, small_screen, top_line }
import ./sessions { frame_after, type_keys, winning_keys }

fn set_free_bytes(count: Int) {
  main_host().edit_disk(disk => { disk.free_bytes = count })
}

// Returns how many of two moves a screen shows: a hint, and then a cut.
fn moves_on(shown: Str) -> Int {
  Int(shown.contains("hints F-P")) + Int(shown.contains("Cuts  F-P"))
}

type Obstacle = folder_away | full_disk | denied | failing_sync | replaced

test "on a full disk the game plays on, and Not saved shows until a change is saved"
    with scenarios {
  at_home(() => {
    game = start("--seed 8 --level 7")
    expect not press(game, "fo").contains("Not saved")
    set_free_bytes(0)
    expect has_all(press(game, "ci"), ["Cuts  F-O  C-I  ?-?", "Not saved"])
    if each(true, false) {
      kill(game)
      expect play("").contains("Cuts  F-O  ?-?") and not play("").contains("Not saved")
      expect has_all(play("--level 2"), ["level 2\n", "Not saved"])
    } else {
      set_free_bytes(1_000_000)
      expect press(game, "s\rae").contains("Not saved")  // None of that is a change.
      expect not press(game, "do").contains("Not saved")
      kill(game)
      expect play("").contains("Cuts  F-O  C-I  D-O  ?-?")
    }
  })
}

test "Not saved shows on every screen, and hides nothing else on the longest top line" {
  var app = App.new(Int.min_value(), Int.max_value())
  _ = type_keys(edit app, winning_keys(app) + "????")
  size = each(small_screen, large_screen, (79, 24))
  frame = frame_after(edit app, each("", "s", "\t"), size, is_unsaved: true)
  expect top_line(frame.text()).contains("Not saved") and not frame.text().contains("…")
}

test "quitting says so if the last change wasn't saved" with scenarios {
  at_home(() => {
    game = start("--seed 8 --level 7")
    is_full = each(true, false)
    if is_full { set_free_bytes(0) }
    _ = press(game, "fo")
    if each(true, false) { game.type_text(each("q", "\x03")) } else { game.signal(:term) }
    expect game.wait_for_exit(1s) is not none
    expect farewell(game).contains("Not saved") == is_full
  })
}

test "whatever fails, a pancake comes back as last seen, unless it said Not saved" with scenarios {
  set_time_limit(120s)
  at_home(() => {
    _ = play("--seed 8", "ci]")
    game = start("")
    var promised = 0
    simulate(() => {
      for keys in ["?", "fp"] {
        if game.exit_code() is not none { break }
        shown = press(game, keys)
        if not shown.contains("Not saved") { promised = max(promised, moves_on(shown)) }
      }
    })

    // A move may have been saved and not yet shown, so there can be more.
    kill(game)
    next = start("")
    expect moves_on(screen(next)) >= promised
    expect has_all(press(next, "s"), ["level 1   ★★★", "> level 2"])
  })
}

test "quitting saves a win whose folder was away, if it's back" with scenarios {
  at_home(() => {
    write_file("d/s", "")
    game = start("--save d/s --seed 8")
    rename("d", "away")
    expect has_all(press(game, "ci"), ["★★★", "Not saved"])
    rename("away", "d")
    expect not end(game, each(:q, :ctrl_c)).contains("Not saved")
    expect has_all(play("--save d/s"), ["Cuts  C-I", "★★★"])
  })
}

test "however saving failed and the game ends, a win is lost only if it still can't be saved"
    with scenarios {
  at_home(() => {
    write_file("d/s", "")
    game = start("--save d/s --seed 8")
    (obstacle, own) = (each(Obstacle.all), contents("d/s"))
    match obstacle {
      :folder_away => rename("d", "away")
      :full_disk => set_free_bytes(0)
      :denied => main_host().edit_disk(disk => { disk.denied = ["d/s"] })
      :failing_sync => main_host().edit_disk(disk => { disk.syncs_before_failure = 1 })
      :replaced => write_file("d/s", earlier_save)
    }

    expect has_all(press(game, "ci"), ["★★★", "Not saved"])
    exit = each(Exit.all)
    if each(true, false) {
      printed = end(game, exit)
      expect printed.contains("Not saved") and says_changed(printed) == (obstacle is :replaced)
      return
    }

    match obstacle {
      :folder_away => rename("away", "d")
      :full_disk => set_free_bytes(1_000_000)
      :denied => main_host().edit_disk(disk => { disk.denied = [] })
      :failing_sync => main_host().edit_disk(disk => { disk.syncs_before_failure = none })
      :replaced => write_file("d/s", own)
    }

    expect not end(game, exit).contains("Not saved")
    expect has_all(play("--save d/s"), ["Cuts  C-I", "★★★"])
  })
}

test "trying a failed write again leaves alone a save that has changed since" with scenarios {
  at_home(() => {
    game = start("--seed 8")
    set_free_bytes(0)
    expect press(game, "ci").contains("Not saved")
    set_free_bytes(1_000_000)
    write_file(save, earlier_save)
    expect says_changed(quit(game)) and read_file(save) == earlier_save
  })
}

test "quitting with nothing to save writes nothing, even on a full disk" with scenarios {
  at_home(() => {
    write_file(save, earlier_save)
    if each(true, false) { set_free_bytes(0) }
    expect not end(start(""), each(Exit.all)).contains("Not saved")
    expect read_file(save) == earlier_save
  })
}

test "quitting while the save's folder is away says Not saved, though the win was saved"
    with scenarios {
  at_home(() => {
    main_host().run_function(() => io.make_folders("d") catch e { panic("{e}") })
    game = start("--save d/s --seed 8")
    shown = press(game, "ci")
    expect shown.contains("★★★") and not shown.contains("Not saved")
    rename("d", "away")
    printed = quit(game)
    expect printed.contains("Not saved") and not printed.contains("something else changed")
    rename("away", "d")
    expect has_all(play("--save d/s"), ["Cuts  C-I", "★★★"])
  })
}
