// The list of levels, and going from level to level by it or by the brackets.
import ./knife { Knife }
import ./screens { large_screen, level_rows, small_screen, top_line }
import ./sessions {
  app_after, down, frame_after, left, right, sample_app, screen_after, type_keys, up,
}

test "the brackets change the level, and stop at the first and the last" {
  var app = App.new(0, 1)
  _ = type_keys(edit app, "[[]]][")
  expect app == App.new(0, 3)

  app = App.new(0, Int.max_value())
  _ = type_keys(edit app, "]")
  expect app.level == Int.max_value()
}

test "a level comes back as it was left, but for a cut that was half picked or refused" {
  var app = App.new(8, 7)
  before = frame_after(edit app, "??foci{each("", "u", "fofo")}d\x1b")
  game = copy app.game
  _ = type_keys(edit app, each("d", "ae") + each("][", "[ci?]", "]]?[["))
  expect app.game == game and app.knife == Knife {} and app.notice is none
  expect frame_after(edit app, "d\x1b").runs() == before.runs()
}

test "S lists the first seven levels, the current one, and the others that were played" {
  var app = App.new(8, 1)
  _ = type_keys(edit app, "ci\r??fpci\rci]abu")
  for (level, keys) in [(40, "?"), (9, "ab"), (10, "abu"), (11, "a"), (12, "")] {
    app.go_to(level)
    _ = type_keys(edit app, keys)
  }

  screen = type_keys(edit app, each("s", "S"), each(small_screen, large_screen))
  expect top_line(screen).contains("seed 8   4 stars in all")
  expect level_rows(screen) == [
    "level 1 ★★★", "level 2 ★☆☆", "level 3 started", "level 4 new", "level 5 new", "level 6 new",
    "level 7 new", "level 9 started", "> level 12 new", "level 40 started",
  ]
}

test "the list of levels counts the current level's stars, even once its cuts are lifted" {
  screen = screen_after("??aiemuus")
  expect top_line(screen).contains(" 1 star in all") and level_rows(screen)[1] == "> level 2 ★☆☆"
}

test "the arrows move the mark and stop at the ends, and Enter goes there" {
  (keys, level) = each(("", 2), (up, 1), (up.repeat(3) + down, 2), (down.repeat(9) + up, 6))
  var app = sample_app()
  marked = level_rows(type_keys(edit app, "s{keys}")).filter(row => row.starts_with(">"))
  expect marked == ["> level {level} new"] and app.level == 2
  expect type_keys(edit app, "\r").contains("guests served") and app == App.new(0, level)
}

test "Esc or S closes the list, and leaves the pancake as it was" {
  before = each("ai", "aie", "aiem")
  expect app_after("{before}s{down}{each("\x1b", "s", "S")}") == app_after(before)
}

test "the pancake's keys and the paging keys do nothing in the list of levels" {
  (home, end, page_up, page_down) = ("\x1b[H", "\x1b[F", "\x1b[5~", "\x1b[6~")
  key = each(
    "ho",
    "u",
    "\x7f",
    "?",
    "]",
    "[",
    " ",
    "\t",
    left,
    right,
    home,
    end,
    page_up,
    page_down,
  )
  expect app_after("ais{key}") == app_after("ais")
    and screen_after("ais{key}") == screen_after("ais")
}

test "a long list scrolls to keep the mark in sight, and fits the smallest screen" {
  var app = App.new(Int.min_value(), Int.max_value() - 30)
  _ = type_keys(edit app, "?]".repeat(30) + "s")
  levels = List.filled_by(7, index => index + 1)
    + List.filled_by(31, index => Int.max_value() - 30 + index)
  for level in reverse levels {
    screen = type_keys(edit app, "")
    rows = level_rows(screen)
    expect rows.size == 20 and rows.any(row => row.starts_with("> level {level} "))
    expect screen.contains("↑ more") == not rows[0].contains("level 1 ")
    expect screen.contains("↓ more") == not rows[19].contains("level {Int.max_value()} ")
    expect screen.contains("0 stars in all")
      and screen.contains("Q quit")
      and not screen.contains("…")
    _ = type_keys(edit app, up)
  }
}

test "Enter in the list drops a half-picked cut even on the current level, and S keeps it" {
  var entered = App.new(8, 7), closed = App.new(8, 7)
  expect type_keys(edit entered, "fods\r")
    .contains("Type the letters of two notches to cut between them.")
  screen = type_keys(edit entered, "o")
  expect screen.contains("From O to where?") and screen.contains("Cuts  F-O  ?-?  ?-?  ?-?")
  expect type_keys(edit closed, "fodsso").contains("Cuts  F-O  D-O  ?-?  ?-?")
}
