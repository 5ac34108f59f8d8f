import ./game { Attempt, Game }
import ./geometry { Cut, Point, middle }
import ./knife { Knife }
import ./progress { SeedProgress }
import ./puzzle
import ./samples {
  across, lay_hidden_cuts, pair_puzzle, plain_game, sample_orders, sample_puzzle, sample_toppings,
  upright,
}
import ./screens {
  Cell, cells_of, distance, distance_to_cut, distance_to_line, large_screen, level_rows,
  order_columns, pancake_on, sides, small_screen, top_line,
}
import ./sessions {
  app_after, app_with, cuts_after, down, frame_after, keys_for, left, render, right, sample_app,
  screen_after, shows_ink, type_keys, up, winning_keys,
}
import ./palette

test "serving everyone wins" {
  expect screen_after("aiem").contains("Everyone is served, with no hints!")
  expect screen_after("?aiem").contains("Everyone is served, with 1 hint!")
  expect not screen_after("ai").contains("Everyone is served")
}

test "a win is announced when it comes from lifting a cut" {
  one_order = puzzle.Puzzle.of(sample_toppings, sample_orders[..1], [upright, across])
  var app = app_with(one_order else panic("it's unsolvable"))
  expect type_keys(edit app, "aiabu").contains("Everyone is served")
}

test "Enter brings the next pancake only once this one is solved" {
  expect screen_after("ai\r").contains("level 2")
  var app = sample_app()
  expect type_keys(edit app, "?aiem\r").contains("level 3")
  expect app.other_levels.keys() == [2] and App { ..app, other_levels: Map() } == App.new(0, 3)
}

test "the brackets change the level, and stop at the first and the last" {
  var app = App.new(0, 1)
  _ = type_keys(edit app, "[[]]][")
  expect app == App.new(0, 3)

  app = App.new(0, Int.max_value())
  _ = type_keys(edit app, "]")
  expect app.level == Int.max_value()
}

test "nothing is cut short on the smallest screen" {
  var app = App.new(each(0..20), each(3, 7))
  expect not type_keys(edit app, "").contains("…")
  lay_hidden_cuts(edit app.game)
  expect not type_keys(edit app, "").contains("…")
}

test "each ? shows one more hidden cut, which stays on the screen" {
  expect not screen_after("").contains("A-I")
  expect screen_after("?").contains("the chef cuts A-I.") and not screen_after("?").contains("E-M")
  expect screen_after("??{right}").contains("hints A-I E-M") and cuts_after("??") == []
  expect screen_after("??").contains("the chef cuts E-M.")
  expect screen_after("???").contains("That's every hint.")
  expect screen_after("ai??").contains("your cut A-I is one of the chef's.")
}

// The sample's toppings and orders, with two more hidden cuts that serve nobody.
fn app_hiding(extra_cuts: [Cut]) -> App {
  made = puzzle.Puzzle.of(sample_toppings, sample_orders, [upright, across] + extra_cuts)
  App { seed: 0, level: 7, game: Game.new(made else panic("it's unsolvable")) }
}

test "nothing on the screen depends on a cut that's still hidden" {
  var one = app_hiding([Cut.between(0, 2), Cut.between(6, 8)])
  var other = app_hiding([Cut.between(12, 14), Cut.between(8, 10)])
  keys = each("", "?", "??") + each("", "a", "i", "ac", "ik", "a{right}{right}", "aiem")
  size = each(small_screen, large_screen)
  expect frame_after(edit one, keys, size).runs() == frame_after(edit other, keys, size).runs()
}

test "the help fits the screen, and no cut is laid behind it" {
  expect screen_after("\t").contains("How to play") and not screen_after("\t").contains("…")
  expect cuts_after("\tai") == []
  expect cuts_after("\t{each("\t", "\x1b")}ai") == [upright]
}

test "the win's message gives the stars, and the top line keeps them" {
  (hints, words, symbols) = each(
    ("", "no hints! 3 stars.", "★★★"),
    ("?", "1 hint! 2 stars.", "★★☆"),
    ("??", "2 hints! 1 star.", "★☆☆"),
  )

  expect not screen_after("{hints}ai").contains("★")
  expect screen_after("{hints}aiem").contains("{words} Press Enter for the next pancake.")
  expect top_line(screen_after("{hints}aiem{each("", "uu")}")).contains(symbols)
}

test "a win on the highest level says that it was the last, and Enter stays there" {
  var app = App.new(8, Int.max_value())
  expect type_keys(edit app, "ckgpafdk" + each("", "\r"))
    .contains("Everyone is served, with no hints! 3 stars. That was the last pancake.")
  expect app.level == Int.max_value()
}

test "a win offers the next pancake just when Enter brings one" (seed: Int, drawn: Level) {
  set_time_limit(120s)
  level = each(drawn, Int.max_value() - 1, Int.max_value())
  var app = App.new(seed, level)
  screen = type_keys(edit app, winning_keys(app))
  _ = type_keys(edit app, "\r")
  expect screen.contains("Press Enter for the next pancake.") == (app.level != level)
  expect screen.contains("That was the last pancake.") == (app.level == level)
}

test "later hints, cuts and wins don't change the stars" {
  var app = App.new(8, 1)
  expect type_keys(edit app, "ci").contains("no hints! 3 stars.")
  expect type_keys(edit app, "?").contains("the chef cuts D-J")
  expect type_keys(edit app, "udj").contains("no hints! 3 stars.")
}

test "lifting a cut can be the first win" {
  var app = app_with(pair_puzzle())
  expect not type_keys(edit app, "emai?").contains("★")
  expect type_keys(edit app, "em").contains("1 hint! 2 stars.")
}

test "a hint is still shown, and still counts, after a visit to another level" {
  var app = App.new(8, 1)
  expect top_line(type_keys(edit app, "?][")).contains("hints D-J")
  expect type_keys(edit app, "dj").contains("with 1 hint! 1 star.")
}

test "a level comes back as it was left, but for a cut that was half picked or refused" {
  var app = App.new(8, 7)
  before = frame_after(edit app, "??foci{each("", "u", "fofo")}d\x1b")
  game = copy app.game
  _ = type_keys(edit app, each("d", "ae") + each("][", "[ci?]", "]]?[["))
  expect app.game == game and app.knife == Knife {} and app.notice is none
  expect frame_after(edit app, "d\x1b").runs() == before.runs()
}

test "each level keeps its own stars" {
  var app = App.new(8, 1)
  expect type_keys(edit app, "ci\r??fpci").contains("with 2 hints! 1 star.")
  expect type_keys(edit app, "[").contains("with no hints! 3 stars.")
  expect top_line(type_keys(edit app, "u][")).contains("★★★")
}

test "S lists the first seven levels, the current one, and the others that were played" {
  var app = App.new(8, 1)
  _ = type_keys(edit app, "ci\r??fpci\rci]abu")
  for (level, keys) in [(40, "?"), (9, "ab"), (10, "abu"), (11, "a"), (12, "")] {
    app.go_to(level)
    _ = type_keys(edit app, keys)
  }

  screen = type_keys(edit app, each("s", "S"), each(small_screen, large_screen))
  expect top_line(screen).contains("seed 8   4 stars in all")
  expect level_rows(screen) == [
    "level 1 ★★★", "level 2 ★☆☆", "level 3 started", "level 4 new", "level 5 new", "level 6 new",
    "level 7 new", "level 9 started", "> level 12 new", "level 40 started",
  ]
}

test "the list counts the current level's stars, even once its cuts are lifted" {
  screen = screen_after("??aiemuus")
  expect top_line(screen).contains(" 1 star in all") and level_rows(screen)[1] == "> level 2 ★☆☆"
}

test "the arrows move the mark and stop at the ends, and Enter goes there" {
  (keys, level) = each(("", 2), (up, 1), (up.repeat(3) + down, 2), (down.repeat(9) + up, 6))
  var app = sample_app()
  marked = level_rows(type_keys(edit app, "s{keys}")).filter(row => row.starts_with(">"))
  expect marked == ["> level {level} new"] and app.level == 2
  expect type_keys(edit app, "\r").contains("guests served") and app == App.new(0, level)
}

test "Esc or S closes the list, and leaves the pancake as it was" {
  before = each("ai", "aie", "aiem")
  expect app_after("{before}s{down}{each("\x1b", "s", "S")}") == app_after(before)
}

test "other keys do nothing in the list" {
  (home, end, page_up, page_down) = ("\x1b[H", "\x1b[F", "\x1b[5~", "\x1b[6~")
  key = each(
    "ho",
    "u",
    "\x7f",
    "?",
    "]",
    "[",
    " ",
    "\t",
    left,
    right,
    home,
    end,
    page_up,
    page_down,
  )
  expect app_after("ais{key}") == app_after("ais")
    and screen_after("ais{key}") == screen_after("ais")
}

test "a long list scrolls to keep the mark in sight, and fits the smallest screen" {
  var app = App.new(Int.min_value(), Int.max_value() - 30)
  _ = type_keys(edit app, "?]".repeat(30) + "s")
  levels = List.filled_by(7, index => index + 1)
    + List.filled_by(31, index => Int.max_value() - 30 + index)
  for level in reverse levels {
    screen = type_keys(edit app, "")
    rows = level_rows(screen)
    expect rows.size == 20 and rows.any(row => row.starts_with("> level {level} "))
    expect screen.contains("↑ more") == not rows[0].contains("level 1 ")
    expect screen.contains("↓ more") == not rows[19].contains("level {Int.max_value()} ")
    expect screen.contains("0 stars in all")
      and screen.contains("Q quit")
      and not screen.contains("…")
    _ = type_keys(edit app, up)
  }
}

test "the longest top line and the longest praise fit the smallest screen" {
  (level, ending) = each((Int.max_value() - 1, "next pancake."), (Int.max_value(), "last pancake."))
  var app = App.new(0, level)
  screen = type_keys(edit app, each("", "??") + winning_keys(app) + "????\x1b")
  expect screen.contains("★★") and screen.contains(ending) and not screen.contains("…")
}

test "the help and the line of keys mention S" {
  expect screen_after("").contains("S list") and screen_after("\t").contains("S             list")
}

test "an app that's resumed from its progress is as it was" {
  var app = App.new(8, 1)
  _ = type_keys(edit app, "ci?u]??fpci]ci" + each("]", "][", "]][[["))
  expect App.resume(8, app.progress()) == app
}

test "a level whose saved cuts and hints were all dropped is new" {
  refused = Cut.between(0, 4)
  attempts: Map<Level, Attempt> = Map.of_pairs([(7, Attempt { cuts: [refused], hints: [refused] })])
  var app = App.resume(8, SeedProgress { level: each(1, 7), attempts })
  expect level_rows(type_keys(edit app, "s"))[6].ends_with("level 7 new")
}

test "R lifts every cut, U brings none back, and R says so even with nothing to clear" {
  var app = App.new(8, 7)
  for keys in ["focir", "u", "r"] {
    screen = type_keys(edit app, keys)
    expect screen.contains("Cuts  ?-?  ?-?  ?-?  ?-?")
    expect screen.contains("Started over.") == (keys != "u")
  }

  expect type_keys(edit app, "do").contains("Cuts  D-O  ?-?  ?-?  ?-?")
}

test "R drops a cut that's refused or half picked" {
  var app = App.new(8, 7)
  expect type_keys(edit app, "foae").contains("A-E would go through")
  pancake = pancake_on(frame_after(edit app, "R"))
  colors = pancake.dots().map(dot => dot.color)
  expect not colors.has(palette.cut_color) and not colors.has(palette.blocked_color)
  expect type_keys(edit app, "drci").contains("Cuts  C-I  ?-?") and app.knife.start is none
}

test "after R the screen is an untouched pancake's, but for the status and the knife's place" {
  size = each(small_screen, large_screen)
  var app = App.new(8, 7), untouched = App.new(8, 7)
  frame = frame_after(edit app, each("", "fo??", "????foae", "?fod") + "r", size)
  untouched.knife.at = app.knife.at
  untouched.notice = :started_over
  expect frame.runs() == frame_after(edit untouched, "", size).runs()
}

test "Started over shows until the next move" {
  expect screen_after("air{each("", "ss", "\t\t")}").contains("Started over.")
  move = each("a", " ", "\r", left, "\x1b", "u", "?", "]")
  expect not screen_after("air{move}").contains("Started over.")
}

test "a won pancake keeps its stars after R, and gives its hints one at a time again" {
  var app = App.new(8, 2)
  expect type_keys(edit app, "?fpci").contains("2 stars.")
  expect type_keys(edit app, "r").contains("Cuts  ?-?  ?-?")
  for (keys, hints) in [("", ""), ("\r", ""), ("?", "   hints F-P"), ("?", "   hints F-P C-I")] {
    expect top_line(type_keys(edit app, keys)).ends_with("level 2 ★★☆{hints}")
  }

  expect type_keys(edit app, "?").contains("That's every hint.")
  expect shows_ink("?", palette.hint_color) and not shows_ink("?aiemr", palette.hint_color)
}

test "reading the hints and then pressing R doesn't earn three stars" {
  var app = App.new(8, 2)
  expect type_keys(edit app, "??r{each("", "r", "?", "?r", "][")}fpci")
    .contains("with 2 hints! 1 star.")
}

test "R changes no other level, and one that only had cuts is new again" {
  var app = App.new(8, 1)
  list = type_keys(edit app, "ci\rfp?]cirs")
  expect top_line(list).contains("3 stars in all")
  expect level_rows(list)[..3] == ["level 1 ★★★", "level 2 started", "> level 3 new"]

  screen = type_keys(edit app, "{up}\r")
  expect top_line(screen).ends_with("level 2   hints C-I") and screen.contains("Cuts  F-P  ?-?")
}

test "a level whose hints were cleared is still started" {
  expect level_rows(screen_after("?rs"))[1] == "> level 2 started"
}

test "R does nothing behind the help or the list, or on a screen that's too small" {
  var app = App.new(8, 7)
  before = type_keys(edit app, "fo?")
  expect before.contains("hints C-I") and before.contains("Cuts  F-O")
  for (keys, size) in [("\trR\t", small_screen), ("srRs", small_screen), ("rR", (79, 24))] {
    _ = type_keys(edit app, keys, size)
    expect type_keys(edit app, "") == before
  }
}

test "the help and the line of keys mention R, and fit to their ends" {
  expect screen_after("").contains("R reset") and screen_after("").contains("Q quit")
  expect screen_after("\t").contains("R             start over")
  for line in help_text.lines() { expect screen_after("\t").contains(line) }
}
