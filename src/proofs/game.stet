// Rules that take several moves to state. The program never calls these.
part of game

// Once every hint is visible, a player who starts from an uncut pancake can lay the hinted cuts
// in any order. None is refused, and they win.
pub fn hints_win(take game: Game, order: [Cut]) -> Bool {
  proved require game.cuts == []
    and every cut in game.puzzle.hidden_cuts { game.visible_hints.has(cut) }
  proved require order.all_distinct(cut => cut)
  proved require every cut in order { game.visible_hints.has(cut) }
  proved require every cut in game.visible_hints { order.has(cut) }

  claim succeeds and result

  proof pigeonhole(order, cut => cut, game.puzzle.hidden_cuts)
  var played = game
  for index, cut in order {
    invariant played.cuts == order[..index] and played.puzzle == (old game).puzzle

    played.lay(cut)
  }

  played.is_won()
}

// A game that's put away comes back with the same cuts and hints, in order, and the same stars.
pub proof fn resuming_loses_nothing(game: Game) {
  claim Game.resume(game.puzzle, game.attempt()) == game
}
