// A puzzle as it's being played.
//
// A hint is *visible* from when it's revealed until the player starts over, which clears it. It's
// *seen* from when it's first revealed, for good, and the stars go by the seen hints.
part proofs/game

import ./geometry { Cut, goes_through }
import ./pieces { Tally, Topping, tally_pieces }
import ./puzzle { Puzzle, are_clean, serves_everyone }
import ./serving { Plate, favors_earlier, is_fair, serve, served }
import ./stars { Award, is_earned }

pub type Game {
  pub readonly puzzle: Puzzle,
  pub readonly cuts: List<Cut> = [],
  pub readonly visible_hints: List<Cut> = [],
  // A hint stays in here even if it's revealed again, so it may be visible too.
  pub readonly hints_ever_cleared: List<Cut> = [],
  // What the first win earned. It stays, whatever happens to the cuts.
  pub readonly award: Award? = none,
}
  claim @cuts.size <= @puzzle.hidden_cuts.size
  claim are_clean(@cuts, @puzzle.toppings)
  claim every hint in @visible_hints { @puzzle.hidden_cuts.has(hint) }
  claim @visible_hints.all_distinct(hint => hint)
  claim are_allowed_hints(@hints_ever_cleared, @puzzle)
  claim if serves_everyone(@cuts, @puzzle.toppings, @puzzle.orders) { @award is not none }

  // No move makes the game forget a hint, and only the first win sets the stars.
  claim every method {
    is_award_right(self, old @award) and every cut: Cut {
      if (old self).has_seen_hint(cut) { @has_seen_hint(cut) }
    }
  }

  // Only starting over takes a hint off the screen.
  claim every method except [start_over] {
    (old @visible_hints).is_prefix_of(@visible_hints)
      and @hints_ever_cleared == old @hints_ever_cleared
  }

pub spec fn Game.has_seen_hint(self, cut: Cut) -> Bool {
  @visible_hints.has(cut) or @hints_ever_cleared.has(cut)
}

spec fn is_award_right(game: Game, earlier: Award?) -> Bool {
  if earlier is not none { return game.award == earlier }
  award = game.award else return true
  serves_everyone(game.cuts, game.puzzle.toppings, game.puzzle.orders)
    and is_earned(
      award,
      seen_hints(game.visible_hints, game.hints_ever_cleared),
      game.puzzle.hidden_cuts,
    )
}

pub fn Game.new(take puzzle: Puzzle) -> Game { Game.resume(puzzle, Attempt {}) }

// What's kept of a game. One that comes from a save may hold anything. Its fields' names are those
// in the save, so they have to stay.
pub data Attempt {
  cuts: List<Cut> = [],
  hints: List<Cut> = [],          // a Game's visible_hints
  cleared_hints: List<Cut> = [],  // a Game's hints_ever_cleared
  award: Award? = none,
}

pub fn Attempt.is_blank(self) -> Bool { self == Attempt {} }

pub fn Game.attempt(self) -> Attempt {
  Attempt { cuts: @cuts, hints: @visible_hints, cleared_hints: @hints_ever_cleared, award: @award }
}

// Carries on from an attempt, without any cut or hint that this puzzle wouldn't allow.
pub fn Game.resume(take puzzle: Puzzle, attempt: Attempt) -> Game {
  claim result.puzzle == old puzzle and is_award_right(result, attempt.award)
  claim every hint: Cut {
    result.visible_hints.has(hint)
      == (attempt.hints.has(hint) and result.puzzle.hidden_cuts.has(hint))
  }

  claim every hint: Cut {
    result.hints_ever_cleared.has(hint)
      == (attempt.cleared_hints.has(hint) and result.puzzle.hidden_cuts.has(hint))
  }

  claim if are_allowed_hints(attempt.cleared_hints, result.puzzle) {
    result.hints_ever_cleared == attempt.cleared_hints
  }

  claim every cut in result.cuts { attempt.cuts.has(cut) }
  claim if are_allowed_hints(attempt.hints, result.puzzle) { result.visible_hints == attempt.hints }
  claim if are_allowed_cuts(attempt.cuts, result.puzzle) { result.cuts == attempt.cuts }

  // The cuts aren't laid one by one, since the first few may win though they were never alone.
  cuts = allowed_cuts(attempt.cuts, puzzle)
  visible_hints = allowed_hints(attempt.hints, puzzle)
  hints_ever_cleared = allowed_hints(attempt.cleared_hints, puzzle)
  proof pigeonhole(seen_hints(visible_hints, hints_ever_cleared), hint => hint, puzzle.hidden_cuts)
  award =
    attempt.award else award_if_won(puzzle, cuts, seen_hints(visible_hints, hints_ever_cleared))
  Game { puzzle, cuts, visible_hints, hints_ever_cleared, award }
}

spec fn are_allowed_cuts(cuts: [Cut], puzzle: Puzzle) -> Bool {
  cuts.size <= puzzle.hidden_cuts.size and are_clean(cuts, puzzle.toppings)
}

fn allowed_cuts(saved: [Cut], puzzle: Puzzle) -> List<Cut> {
  claim are_allowed_cuts(result, puzzle) and every cut in result { saved.has(cut) }
  claim if are_allowed_cuts(saved, puzzle) { result == saved }

  var cuts = List<Cut>()
  for index, cut in saved {
    invariant are_allowed_cuts(cuts, puzzle) and every kept in cuts { saved.has(kept) }
    invariant if are_allowed_cuts(saved, puzzle) { cuts == saved[..index] }

    is_clear = puzzle.toppings.all(topping => not cut.touches(topping.center))
    if is_clear and cuts.size < puzzle.hidden_cuts.size { cuts.push_unique(cut) }
  }

  cuts
}

spec fn are_allowed_hints(hints: [Cut], puzzle: Puzzle) -> Bool {
  hints.all_distinct(hint => hint) and every hint in hints { puzzle.hidden_cuts.has(hint) }
}

fn allowed_hints(saved: [Cut], puzzle: Puzzle) -> List<Cut> {
  claim are_allowed_hints(result, puzzle)
  claim every hint: Cut {
    result.has(hint) == (saved.has(hint) and puzzle.hidden_cuts.has(hint))
  }

  claim if are_allowed_hints(saved, puzzle) { result == saved }

  var hints = List<Cut>()
  for hint in saved {
    if puzzle.hidden_cuts.has(hint) { hints.push_unique(hint) }
  }

  hints
}

// A hint that was cleared and then revealed again counts once.
fn seen_hints(visible: [Cut], ever_cleared: [Cut]) -> List<Cut> {
  claim every cut: Cut {
    result.has(cut) == (visible.has(cut) or ever_cleared.has(cut))
  }

  claim if visible.all_distinct(hint => hint) and ever_cleared.all_distinct(hint => hint) {
    result.all_distinct(hint => hint)
  }

  ever_cleared + visible.filter(hint => not ever_cleared.has(hint))
}

fn award_if_won(puzzle: Puzzle, cuts: [Cut], seen: [Cut]) -> Award? {
  if not serves_everyone(cuts, puzzle.toppings, puzzle.orders) { return none }
  Award.for_hints(seen, puzzle.hidden_cuts)
}

// The player has as many cuts as the pancake was made from.
pub fn Game.cuts_allowed(self) -> Size { @puzzle.hidden_cuts.size }

pub fn Game.topping_in_the_way(self, cut: Cut) -> Topping? {
  claim if result is some(topping) {
    @puzzle.toppings.has(topping) and goes_through(cut, topping.center)
  } else {
    every topping in @puzzle.toppings { not goes_through(cut, topping.center) }
  }

  prove every topping in @puzzle.toppings {
    cut.touches(topping.center) == goes_through(cut, topping.center)
  } by {
    geometry.touching_is_exact(cut, topping.center)
  }

  @puzzle.toppings.first_where(topping => cut.touches(topping.center))
}

// Any change to the cuts can be the first win. Even lifting them all is, if there's a lone guest.
fn Game.set_cuts(edit self, take cuts: List<Cut>) {
  proved require are_allowed_cuts(cuts, @puzzle)

  @cuts = cuts
  @award = @award else award_if_won(@puzzle, @cuts, seen_hints(@visible_hints, @hints_ever_cleared))
}

pub type Refusal = through(Topping) | already_laid | no_cuts_left

pub fn Game.lay(edit self, cut: Cut) {
  claim succeeds
    == ((old @cuts).size < @puzzle.hidden_cuts.size
      and not (old @cuts).has(cut)
      and every topping in @puzzle.toppings { not cut.touches(topping.center) })
  claim if fails Refusal.through(topping) {
    @puzzle.toppings.has(topping) and goes_through(cut, topping.center)
  }

  claim @cuts == if succeeds { old @cuts + [cut] } else { old @cuts }
  claim @puzzle == old @puzzle and @visible_hints == old @visible_hints

  if @cuts.has(cut) { fail Refusal.already_laid }
  if @topping_in_the_way(cut) is some(topping) { fail Refusal.through(topping) }
  if @cuts.size == @cuts_allowed() { fail Refusal.no_cuts_left }
  @set_cuts(@cuts + [cut])
}

// Takes back a cut, if it has been laid.
pub fn Game.lift(edit self, cut: Cut) {
  // The others stay in the order that they were laid, which undo and the colors rely on.
  claim @cuts == (old @cuts).filter(other => other != cut)
  claim @puzzle == old @puzzle and @visible_hints == old @visible_hints

  @set_cuts(@cuts.filter(other => other != cut))
}

// Reveals one more hidden cut, and prefers one that the player hasn't found. Returns none once
// they've all been revealed.
pub fn Game.reveal_hint(edit self) -> Cut? {
  claim (result is none) == every cut in @puzzle.hidden_cuts { (old @visible_hints).has(cut) }
  claim if result is some(hint) {
    @puzzle.hidden_cuts.has(hint)
      and not (old @visible_hints).has(hint)
      and @visible_hints == old @visible_hints + [hint]
  } else {
    @visible_hints == old @visible_hints
  }

  claim if result is some(hint) and @cuts.has(hint) {
    every cut in @puzzle.hidden_cuts { @cuts.has(cut) or (old @visible_hints).has(cut) }
  }

  claim @cuts == old @cuts and @puzzle == old @puzzle

  secrets = @puzzle.hidden_cuts.filter(cut => not @visible_hints.has(cut))
  hint: Cut = try (secrets.first_where(cut => not @cuts.has(cut)) else secrets.first())
  @visible_hints.push(hint)
  hint
}

// Lifts every cut, and takes the hints off the screen.
pub fn Game.start_over(edit self) {
  claim @cuts == [] and @visible_hints == [] and @puzzle == old @puzzle

  // It neither forgets a hint, nor charges for one that wasn't seen.
  claim every cut: Cut { @has_seen_hint(cut) == (old self).has_seen_hint(cut) }

  @hints_ever_cleared = seen_hints(@visible_hints, @hints_ever_cleared)
  @visible_hints.clear()
  @set_cuts([])
}

// What lies on each piece, and which piece each guest has.
pub data Service { tallies: List<Tally>, plates: List<Plate> }

pub fn Game.service(self) -> Service {
  claim result.tallies == tally_pieces(@puzzle.toppings, @cuts)
  claim is_fair(@puzzle.orders, result.tallies, result.plates)
  claim every other: List<Plate> {
    if is_fair(@puzzle.orders, result.tallies, other) { served(other) <= served(result.plates) }
  }

  claim favors_earlier(@puzzle.orders, result.tallies, result.plates)

  tallies = tally_pieces(@puzzle.toppings, @cuts)
  plates = serve(@puzzle.orders, tallies)
  Service { tallies, plates }
}

pub fn Game.is_won(self) -> Bool {
  claim result == (served(@service().plates) == @puzzle.orders.size)

  // Laying all of the hidden cuts wins, in any order.
  claim if every cut in @puzzle.hidden_cuts { @cuts.has(cut) } { result } by {
    pigeonhole(@puzzle.hidden_cuts, cut => cut, @cuts)
    puzzle.order_of_cuts_is_ignored(@puzzle.hidden_cuts, @cuts, @puzzle.toppings, @puzzle.orders)
  }

  serves_everyone(@cuts, @puzzle.toppings, @puzzle.orders)
}
