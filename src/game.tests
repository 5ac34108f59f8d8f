import ./samples { across, messy, pair_puzzle, sample_puzzle, upright }

test "guests are served as the cuts are laid" {
  var game = Game.new(sample_puzzle())
  expect game.service().plates == [none, none, none]
  game.lay(upright)
  expect game.service().plates == [0, none, none] and not game.is_won()
  game.lay(across)
  expect game.service().plates == [1, 2, 3] and game.is_won()
}

test "cuts other than the hidden ones can win" {
  var game = Game.new(sample_puzzle())
  game.lay(Cut.between(15, 8))
  game.lay(Cut.between(5, 12))
  expect game.is_won()
}

test "a cut or a hint that the pancake wouldn't allow is dropped, and the stars stay" {
  (trim, award) = (Cut.between(0, 1), Award { stars: 3, hints_seen: 0 })
  game = Game.resume(sample_puzzle(), Attempt {
    cuts: [messy, across, across, trim, upright],
    hints: [trim, across, across, messy, upright],
    cleared_hints: [upright, messy, upright, trim],
    award,
  })

  expect game.attempt()
    == Attempt { cuts: [across, trim], hints: [across, upright], cleared_hints: [upright], award }
}

test "resuming isn't a win just because the first of the cuts would be" {
  attempt = Attempt { cuts: [upright, across] }
  expect Game.resume(pair_puzzle(), attempt).attempt() == attempt
}

test "it's a win if the cuts that weren't dropped serve everyone" {
  game = Game.resume(sample_puzzle(), Attempt { cuts: [upright, messy, across], hints: [across] })
  expect game.award == Award { stars: 2, hints_seen: 1 }
}
