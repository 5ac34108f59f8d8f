// Serving every guest wins, and Enter then brings the next pancake.
import ./app { App }
import ./game { Game }
import ./geometry { Cut }
import ./kitchen { Level }
import ./puzzle
import ./samples { across, sample_orders, sample_puzzle, sample_toppings, upright }
import ./screens { top_line }
import ./sessions { app_with, right, sample_app, screen_after, type_keys, winning_keys }

test "guests are served as the cuts are laid" {
  var game = Game.new(sample_puzzle())
  expect game.service().plates == [none, none, none]
  game.lay(upright)
  expect game.service().plates == [0, none, none] and not game.is_won()
  game.lay(across)
  expect game.service().plates == [1, 2, 3] and game.is_won()
}

test "cuts other than the hidden ones can win" {
  var game = Game.new(sample_puzzle())
  game.lay(Cut.between(15, 8))
  game.lay(Cut.between(5, 12))
  expect game.is_won()
}

test "serving everyone wins" {
  expect screen_after("aiem").contains("Everyone is served, with no hints!")
  expect screen_after("?aiem").contains("Everyone is served, with 1 hint!")
  expect not screen_after("ai").contains("Everyone is served")
}

test "a win is announced when it comes from lifting a cut" {
  one_order = puzzle.Puzzle.of(sample_toppings, sample_orders[..1], [upright, across])
  var app = app_with(one_order else panic("it's unsolvable"))
  expect type_keys(edit app, "aiabu").contains("Everyone is served")
}

test "Enter brings the next pancake only once this one is solved" {
  expect screen_after("ai\r").contains("level 2")
  var app = sample_app()
  expect type_keys(edit app, "?aiem\r").contains("level 3")
  expect app.other_levels.keys() == [2] and App { ..app, other_levels: Map() } == App.new(0, 3)
}

test "a win on the highest level says that it was the last, and Enter stays there" {
  var app = App.new(8, Int.max_value())
  expect type_keys(edit app, "ckgpafdk" + each("", "\r"))
    .contains("Everyone is served, with no hints! 3 stars. That was the last pancake.")
  expect app.level == Int.max_value()
}

test "a win offers the next pancake just when Enter brings one" (seed: Int, drawn: Level) {
  set_time_limit(120s)
  level = each(drawn, Int.max_value() - 1, Int.max_value())
  var app = App.new(seed, level)
  screen = type_keys(edit app, winning_keys(app))
  _ = type_keys(edit app, "\r")
  expect screen.contains("Press Enter for the next pancake.") == (app.level != level)
  expect screen.contains("That was the last pancake.") == (app.level == level)
}

test "on a won pancake, Enter finishes a cut that's half picked, and stays on the level" {
  var app = App.new(8, 1)
  expect type_keys(edit app, "ci").contains("Everyone is served")
  screen = type_keys(edit app, "c{right.repeat(6)}\r")
  expect screen.contains("Lifted C-I.") and screen.contains("Cuts  ?-?")
  expect top_line(screen).ends_with("level 1 ★★★")
}
