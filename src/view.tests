import ./game { Attempt, Game }
import ./geometry { Cut, Point, middle }
import ./knife { Knife }
import ./progress { SeedProgress }
import ./puzzle
import ./samples {
  across, lay_hidden_cuts, pair_puzzle, plain_game, sample_orders, sample_puzzle, sample_toppings,
  upright,
}
import ./screens {
  Cell, cells_of, distance, distance_to_cut, distance_to_line, large_screen, level_rows,
  order_columns, pancake_on, sides, small_screen, top_line,
}
import ./sessions {
  app_after, app_with, cuts_after, down, frame_after, keys_for, left, render, right, sample_app,
  screen_after, shows_ink, type_keys, up, winning_keys,
}

test "serving everyone wins" {
  expect screen_after("aiem").contains("Everyone is served, with no hints!")
  expect screen_after("?aiem").contains("Everyone is served, with 1 hint!")
  expect not screen_after("ai").contains("Everyone is served")
}

test "a win is announced when it comes from lifting a cut" {
  one_order = puzzle.Puzzle.of(sample_toppings, sample_orders[..1], [upright, across])
  var app = app_with(one_order else panic("it's unsolvable"))
  expect type_keys(edit app, "aiabu").contains("Everyone is served")
}

test "Enter brings the next pancake only once this one is solved" {
  expect screen_after("ai\r").contains("level 2")
  var app = sample_app()
  expect type_keys(edit app, "?aiem\r").contains("level 3")
  expect app.other_levels.keys() == [2] and App { ..app, other_levels: Map() } == App.new(0, 3)
}

test "the brackets change the level, and stop at the first and the last" {
  var app = App.new(0, 1)
  _ = type_keys(edit app, "[[]]][")
  expect app == App.new(0, 3)

  app = App.new(0, Int.max_value())
  _ = type_keys(edit app, "]")
  expect app.level == Int.max_value()
}

test "nothing is cut short on the smallest screen" {
  var app = App.new(each(0..20), each(3, 7))
  expect not type_keys(edit app, "").contains("…")
  lay_hidden_cuts(edit app.game)
  expect not type_keys(edit app, "").contains("…")
}

test "the help fits the screen, and no cut is laid behind it" {
  expect screen_after("\t").contains("How to play") and not screen_after("\t").contains("…")
  expect cuts_after("\tai") == []
  expect cuts_after("\t{each("\t", "\x1b")}ai") == [upright]
}

test "a win on the highest level says that it was the last, and Enter stays there" {
  var app = App.new(8, Int.max_value())
  expect type_keys(edit app, "ckgpafdk" + each("", "\r"))
    .contains("Everyone is served, with no hints! 3 stars. That was the last pancake.")
  expect app.level == Int.max_value()
}

test "a win offers the next pancake just when Enter brings one" (seed: Int, drawn: Level) {
  set_time_limit(120s)
  level = each(drawn, Int.max_value() - 1, Int.max_value())
  var app = App.new(seed, level)
  screen = type_keys(edit app, winning_keys(app))
  _ = type_keys(edit app, "\r")
  expect screen.contains("Press Enter for the next pancake.") == (app.level != level)
  expect screen.contains("That was the last pancake.") == (app.level == level)
}

test "a level comes back as it was left, but for a cut that was half picked or refused" {
  var app = App.new(8, 7)
  before = frame_after(edit app, "??foci{each("", "u", "fofo")}d\x1b")
  game = copy app.game
  _ = type_keys(edit app, each("d", "ae") + each("][", "[ci?]", "]]?[["))
  expect app.game == game and app.knife == Knife {} and app.notice is none
  expect frame_after(edit app, "d\x1b").runs() == before.runs()
}

test "S lists the first seven levels, the current one, and the others that were played" {
  var app = App.new(8, 1)
  _ = type_keys(edit app, "ci\r??fpci\rci]abu")
  for (level, keys) in [(40, "?"), (9, "ab"), (10, "abu"), (11, "a"), (12, "")] {
    app.go_to(level)
    _ = type_keys(edit app, keys)
  }

  screen = type_keys(edit app, each("s", "S"), each(small_screen, large_screen))
  expect top_line(screen).contains("seed 8   4 stars in all")
  expect level_rows(screen) == [
    "level 1 ★★★", "level 2 ★☆☆", "level 3 started", "level 4 new", "level 5 new", "level 6 new",
    "level 7 new", "level 9 started", "> level 12 new", "level 40 started",
  ]
}

test "the list counts the current level's stars, even once its cuts are lifted" {
  screen = screen_after("??aiemuus")
  expect top_line(screen).contains(" 1 star in all") and level_rows(screen)[1] == "> level 2 ★☆☆"
}

test "the arrows move the mark and stop at the ends, and Enter goes there" {
  (keys, level) = each(("", 2), (up, 1), (up.repeat(3) + down, 2), (down.repeat(9) + up, 6))
  var app = sample_app()
  marked = level_rows(type_keys(edit app, "s{keys}")).filter(row => row.starts_with(">"))
  expect marked == ["> level {level} new"] and app.level == 2
  expect type_keys(edit app, "\r").contains("guests served") and app == App.new(0, level)
}

test "Esc or S closes the list, and leaves the pancake as it was" {
  before = each("ai", "aie", "aiem")
  expect app_after("{before}s{down}{each("\x1b", "s", "S")}") == app_after(before)
}

test "other keys do nothing in the list" {
  (home, end, page_up, page_down) = ("\x1b[H", "\x1b[F", "\x1b[5~", "\x1b[6~")
  key = each(
    "ho",
    "u",
    "\x7f",
    "?",
    "]",
    "[",
    " ",
    "\t",
    left,
    right,
    home,
    end,
    page_up,
    page_down,
  )
  expect app_after("ais{key}") == app_after("ais")
    and screen_after("ais{key}") == screen_after("ais")
}

test "a long list scrolls to keep the mark in sight, and fits the smallest screen" {
  var app = App.new(Int.min_value(), Int.max_value() - 30)
  _ = type_keys(edit app, "?]".repeat(30) + "s")
  levels = List.filled_by(7, index => index + 1)
    + List.filled_by(31, index => Int.max_value() - 30 + index)
  for level in reverse levels {
    screen = type_keys(edit app, "")
    rows = level_rows(screen)
    expect rows.size == 20 and rows.any(row => row.starts_with("> level {level} "))
    expect screen.contains("↑ more") == not rows[0].contains("level 1 ")
    expect screen.contains("↓ more") == not rows[19].contains("level {Int.max_value()} ")
    expect screen.contains("0 stars in all")
      and screen.contains("Q quit")
      and not screen.contains("…")
    _ = type_keys(edit app, up)
  }
}

test "the longest top line and the longest praise fit the smallest screen" {
  (level, ending) = each((Int.max_value() - 1, "next pancake."), (Int.max_value(), "last pancake."))
  var app = App.new(0, level)
  screen = type_keys(edit app, each("", "??") + winning_keys(app) + "????\x1b")
  expect screen.contains("★★") and screen.contains(ending) and not screen.contains("…")
}

test "the help and the line of keys mention S" {
  expect screen_after("").contains("S list") and screen_after("\t").contains("S             list")
}

test "an app that's resumed from its progress is as it was" {
  var app = App.new(8, 1)
  _ = type_keys(edit app, "ci?u]??fpci]ci" + each("]", "][", "]][[["))
  expect App.resume(8, app.progress()) == app
}

test "a level whose saved cuts and hints were all dropped is new" {
  refused = Cut.between(0, 4)
  attempts: Map<Level, Attempt> = Map.of_pairs([(7, Attempt { cuts: [refused], hints: [refused] })])
  var app = App.resume(8, SeedProgress { level: each(1, 7), attempts })
  expect level_rows(type_keys(edit app, "s"))[6].ends_with("level 7 new")
}

test "the help and the line of keys mention R, and fit to their ends" {
  expect screen_after("").contains("R reset") and screen_after("").contains("Q quit")
  expect screen_after("\t").contains("R             start over")
  for line in help_text.lines() { expect screen_after("\t").contains(line) }
}
