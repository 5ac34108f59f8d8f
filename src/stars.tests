// The first win sets the stars, by every hint that was seen before it, and they never change.
import server/scenarios { write_file }
import ./app { App }
import ./game { Game }
import ./kitchen
import ./runs { at_home, earlier_save, has_all, play, save }
import ./samples { across, lay_hidden_cuts, pair_puzzle, sample_puzzle, upright }
import ./screens { top_line }
import ./sessions { app_with, screen_after, type_keys }

test "the first win earns three stars with no hints, one with them all, and otherwise two" {
  (level, hints, expected) = each((1, 0, 3), (1, 1, 1), (2, 1, 2), (2, 2, 1), (7, 3, 2), (7, 4, 1))
  var game = Game.new(kitchen.cook(8, level))
  for _ in 0..hints { _ = game.reveal_hint() }
  for cut in copy game.puzzle.hidden_cuts {
    expect game.award is none
    game.lay(cut)
  }

  expect game.award == Award { stars: expected, hints_seen: hints }
}

test "the win's message gives the stars, and the top line keeps them" {
  (hints, words, symbols) = each(
    ("", "no hints! 3 stars.", "★★★"),
    ("?", "1 hint! 2 stars.", "★★☆"),
    ("??", "2 hints! 1 star.", "★☆☆"),
  )

  expect not screen_after("{hints}ai").contains("★")
  expect screen_after("{hints}aiem").contains("{words} Press Enter for the next pancake.")
  expect top_line(screen_after("{hints}aiem{each("", "uu")}")).contains(symbols)
}

test "lifting a cut can be the first win" {
  var app = app_with(pair_puzzle())
  expect not type_keys(edit app, "emai?").contains("★")
  expect type_keys(edit app, "em").contains("1 hint! 2 stars.")
}

test "later hints, cuts and wins don't change the stars" {
  var app = App.new(8, 1)
  expect type_keys(edit app, "ci").contains("no hints! 3 stars.")
  expect type_keys(edit app, "?").contains("the chef cuts D-J")
  expect type_keys(edit app, "udj").contains("no hints! 3 stars.")
}

test "each level keeps its own stars" {
  var app = App.new(8, 1)
  expect type_keys(edit app, "ci\r??fpci").contains("with 2 hints! 1 star.")
  expect type_keys(edit app, "[").contains("with no hints! 3 stars.")
  expect top_line(type_keys(edit app, "u][")).contains("★★★")
}

test "a hint is still visible, and still costs stars, after a visit to another level" {
  var app = App.new(8, 1)
  expect top_line(type_keys(edit app, "?][")).contains("hints D-J")
  expect type_keys(edit app, "dj").contains("with 1 hint! 1 star.")
}

test "a cleared hint still costs stars, and counts once however often it's seen" {
  (before, after, stars) = each((0, 0, 3), (1, 0, 2), (2, 2, 2), (1, 3, 2), (4, 0, 1), (4, 4, 1))
  var game = Game.new(kitchen.cook(8, 7))
  for _ in 0..before { _ = game.reveal_hint() }
  for _ in 0..each(1, 2) { game.start_over() }
  for _ in 0..after { _ = game.reveal_hint() }
  lay_hidden_cuts(edit game)
  expect game.award == Award { stars, hints_seen: max(before, after) }
}

test "different hints from before and after starting over add up" {
  var game = Game.new(sample_puzzle())
  expect game.reveal_hint() == upright
  game.start_over()
  game.lay(upright)
  expect game.reveal_hint() == across
  game.lay(across)
  expect game.award == Award { stars: 1, hints_seen: 2 }
}

test "reading the hints and then pressing R doesn't earn three stars" {
  var app = App.new(8, 2)
  expect type_keys(edit app, "??r{each("", "r", "?", "?r", "][")}fpci")
    .contains("with 2 hints! 1 star.")
}

test "hints that were cleared in an earlier run still count" with scenarios {
  at_home(() => {
    write_file(save, earlier_save)
    _ = play("", "r")
    expect has_all(play(""), ["level 3\n", "Cuts  ?-?  ?-?"])
    expect has_all(play("", "ciem"), ["level 3 ★★☆\n", "with 1 hint! 2 stars."])
  })
}

test "the next run has the first win's stars" with scenarios {
  at_home(() => {
    _ = play("--seed 8 --level 1", "ci?udj")
    expect has_all(play(""), ["with no hints! 3 stars.", "★★★", "Cuts  D-J", "hints D-J"])
  })
}
