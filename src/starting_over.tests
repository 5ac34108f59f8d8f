// R clears one pancake's cuts and hints. stars.tests has what the cleared hints cost.
import server/scenarios
import ./app { App }
import ./game { Game }
import ./palette
import ./runs { at_home, has_all, kill, play, press, screen, start }
import ./samples { across, sample_puzzle, upright }
import ./screens { large_screen, level_rows, pancake_on, small_screen, top_line }
import ./sessions { frame_after, left, screen_after, shows_ink, type_keys, up }
import ./stars { Award }

test "starting over clears the cuts and the hints, and keeps the stars" {
  var game = Game.new(sample_puzzle())
  game.lay(upright)
  expect game.reveal_hint() == across
  game.lay(across)
  game.start_over()
  expect game.cuts == []
    and game.visible_hints == []
    and game.award == Award { stars: 2, hints_seen: 1 }
  expect game.reveal_hint() == upright and game.reveal_hint() == across
}

test "R lifts every cut, U brings none back, and R says so even with nothing to clear" {
  var app = App.new(8, 7)
  for keys in ["focir", "u", "r"] {
    screen = type_keys(edit app, keys)
    expect screen.contains("Cuts  ?-?  ?-?  ?-?  ?-?")
    expect screen.contains("Started over.") == (keys != "u")
  }

  expect type_keys(edit app, "do").contains("Cuts  D-O  ?-?  ?-?  ?-?")
}

test "R drops a cut that's refused or half picked" {
  var app = App.new(8, 7)
  expect type_keys(edit app, "foae").contains("A-E would go through")
  pancake = pancake_on(frame_after(edit app, "R"))
  colors = pancake.dots().map(dot => dot.color)
  expect not colors.has(palette.cut_color) and not colors.has(palette.blocked_color)
  expect type_keys(edit app, "drci").contains("Cuts  C-I  ?-?") and app.knife.start is none
}

test "after R the screen is an untouched pancake's, but for the status and the knife's place" {
  size = each(small_screen, large_screen)
  var app = App.new(8, 7), untouched = App.new(8, 7)
  frame = frame_after(edit app, each("", "fo??", "????foae", "?fod") + "r", size)
  untouched.knife.at = app.knife.at
  untouched.notice = :started_over
  expect frame.runs() == frame_after(edit untouched, "", size).runs()
}

test "Started over shows until the next move" {
  expect screen_after("air{each("", "ss", "\t\t")}").contains("Started over.")
  move = each("a", " ", "\r", left, "\x1b", "u", "?", "]")
  expect not screen_after("air{move}").contains("Started over.")
}

test "a won pancake keeps its stars after R, and gives its hints one at a time again" {
  var app = App.new(8, 2)
  expect type_keys(edit app, "?fpci").contains("2 stars.")
  expect type_keys(edit app, "r").contains("Cuts  ?-?  ?-?")
  for (keys, hints) in [("", ""), ("\r", ""), ("?", "   hints F-P"), ("?", "   hints F-P C-I")] {
    expect top_line(type_keys(edit app, keys)).ends_with("level 2 ★★☆{hints}")
  }

  expect type_keys(edit app, "?").contains("That's every hint.")
  expect shows_ink("?", palette.hint_color) and not shows_ink("?aiemr", palette.hint_color)
}

test "R changes no other level, and one that only had cuts is new again" {
  var app = App.new(8, 1)
  list = type_keys(edit app, "ci\rfp?]cirs")
  expect top_line(list).contains("3 stars in all")
  expect level_rows(list)[..3] == ["level 1 ★★★", "level 2 started", "> level 3 new"]

  screen = type_keys(edit app, "{up}\r")
  expect top_line(screen).ends_with("level 2   hints C-I") and screen.contains("Cuts  F-P  ?-?")
}

test "a level whose hints were cleared is still started" {
  expect level_rows(screen_after("?rs"))[1] == "> level 2 started"
}

test "R does nothing behind the help or the list, or on a screen that's too small" {
  var app = App.new(8, 7)
  before = type_keys(edit app, "fo?")
  expect before.contains("hints C-I") and before.contains("Cuts  F-O")
  for (keys, size) in [("\trR\t", small_screen), ("srRs", small_screen), ("rR", (79, 24))] {
    _ = type_keys(edit app, keys, size)
    expect type_keys(edit app, "") == before
  }
}

test "starting over is saved as it happens" with scenarios {
  at_home(() => {
    first = start("--seed 8 --level 3")
    expect press(first, "??ciem").contains("1 star.")
    expect has_all(press(first, "r]["), ["level 3 ★☆☆\n", "Cuts  ?-?  ?-?"])
    expect press(first, "ci?").contains("hints E-M\n")
    kill(first)

    second = start("")
    expect has_all(screen(second), ["level 3 ★☆☆   hints E-M\n", "Cuts  C-I  ?-?"])
    _ = press(second, "r")
    kill(second)
    expect has_all(play(""), ["level 3 ★☆☆\n", "Cuts  ?-?  ?-?"])
  })
}

test "R leaves another seed's same level alone, and a level that's new again stays so"
    with scenarios {
  at_home(() => {
    _ = play("--seed 8 --level 7", "fo?")
    expect play("--seed 9 --level 7", "ab").contains("Cuts  A-B")
    _ = play("", "r")
    expect has_all(play("--seed 8"), ["level 7   hints C-I\n", "Cuts  F-O  ?-?"])
    expect has_all(play("--seed 9"), ["level 7\n", "Cuts  ?-?"])
  })
}
