import random
import ./kitchen
import ./samples { across, lay_hidden_cuts, messy, pair_puzzle, sample_puzzle, upright }

test "guests are served as the cuts are laid" {
  var game = Game.new(sample_puzzle())
  expect game.service().plates == [none, none, none]
  game.lay(upright)
  expect game.service().plates == [0, none, none] and not game.is_won()
  game.lay(across)
  expect game.service().plates == [1, 2, 3] and game.is_won()
}

test "cuts other than the hidden ones can win" {
  var game = Game.new(sample_puzzle())
  game.lay(Cut.between(15, 8))
  game.lay(Cut.between(5, 12))
  expect game.is_won()
}

test "hints reveal one cut at a time, starting with those not yet found" {
  var game = Game.new(sample_puzzle())
  game.lay(upright)
  expect game.reveal_hint() == across and game.hints == [across]
  expect game.reveal_hint() == upright
  expect game.reveal_hint() is none and game.cuts == [upright]
}

test "laying the hinted cuts wins, in any order" (seed: Int, shuffle: Int) {
  var game = Game.new(kitchen.cook(seed, each(1..=7))), rng = random.new(shuffle)
  while game.reveal_hint() is not none {}

  var hints = copy game.hints
  rng.shuffle(edit hints)
  expect hints_win(game, hints)
  for hint in hints { game.lay(hint) }
  expect game.is_won()
}

test "the first win earns three stars with no hints, one with them all, and otherwise two" {
  (level, hints, expected) = each((1, 0, 3), (1, 1, 1), (2, 1, 2), (2, 2, 1), (7, 3, 2), (7, 4, 1))
  var game = Game.new(kitchen.cook(8, level))
  for _ in 0..hints { _ = game.reveal_hint() }
  for cut in copy game.puzzle.hidden_cuts {
    expect game.award is none
    game.lay(cut)
  }

  expect game.award == Award { stars: expected, hints_seen: hints }
}

test "a cut or a hint that the pancake wouldn't allow is dropped, and the stars stay" {
  (trim, award) = (Cut.between(0, 1), Award { stars: 3, hints_seen: 0 })
  game = Game.resume(sample_puzzle(), Attempt {
    cuts: [messy, across, across, trim, upright],
    hints: [trim, across, across, messy, upright],
    cleared_hints: [upright, messy, upright, trim],
    award,
  })

  expect game.attempt()
    == Attempt { cuts: [across, trim], hints: [across, upright], cleared_hints: [upright], award }
}

test "resuming isn't a win just because the first of the cuts would be" {
  attempt = Attempt { cuts: [upright, across] }
  expect Game.resume(pair_puzzle(), attempt).attempt() == attempt
}

test "it's a win if the cuts that weren't dropped serve everyone" {
  game = Game.resume(sample_puzzle(), Attempt { cuts: [upright, messy, across], hints: [across] })
  expect game.award == Award { stars: 2, hints_seen: 1 }
}

test "starting over clears the cuts and the hints, and keeps the stars" {
  var game = Game.new(sample_puzzle())
  game.lay(upright)
  expect game.reveal_hint() == across
  game.lay(across)
  game.start_over()
  expect game.cuts == [] and game.hints == [] and game.award == Award { stars: 2, hints_seen: 1 }
  expect game.reveal_hint() == upright and game.reveal_hint() == across
}

test "a cleared hint still costs stars, and counts once however often it's seen" {
  (before, after, stars) = each((0, 0, 3), (1, 0, 2), (2, 2, 2), (1, 3, 2), (4, 0, 1), (4, 4, 1))
  var game = Game.new(kitchen.cook(8, 7))
  for _ in 0..before { _ = game.reveal_hint() }
  for _ in 0..each(1, 2) { game.start_over() }
  for _ in 0..after { _ = game.reveal_hint() }
  lay_hidden_cuts(edit game)
  expect game.award == Award { stars, hints_seen: max(before, after) }
}

test "different hints from before and after starting over add up" {
  var game = Game.new(sample_puzzle())
  expect game.reveal_hint() == upright
  game.start_over()
  game.lay(upright)
  expect game.reveal_hint() == across
  game.lay(across)
  expect game.award == Award { stars: 1, hints_seen: 2 }
}
