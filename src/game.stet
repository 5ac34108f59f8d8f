// A puzzle as it's being played.
part proofs/game

import ./geometry { Cut, goes_through }
import ./pieces { Tally, Topping, tally_pieces }
import ./puzzle { Puzzle, are_clean }
import ./serving { Plate, favors_earlier, is_fair, serve, served }
import ./stars { Award }

pub type Game {
  pub readonly puzzle: Puzzle,
  pub readonly cuts: List<Cut> = [],
  // The hidden cuts that have been revealed.
  pub readonly hints: List<Cut> = [],
  // What the first win earned. It stays, whatever happens to the cuts.
  pub readonly award: Award? = none,
}
  claim @cuts.size <= @puzzle.hidden_cuts.size
  claim are_clean(@cuts, @puzzle.toppings)
  claim every hint in @hints { @puzzle.hidden_cuts.has(hint) }

pub fn Game.new(take puzzle: Puzzle) -> Game { Game { puzzle } }

// What's kept of a game. One that comes from a save may hold anything.
pub data Attempt { cuts: List<Cut> = [], hints: List<Cut> = [], award: Award? = none }

pub fn Attempt.is_blank(self) -> Bool { self == Attempt {} }

pub fn Game.attempt(self) -> Attempt { Attempt { cuts: @cuts, hints: @hints, award: @award } }

// Carries on from an attempt, without any cut or hint that this puzzle wouldn't allow.
pub fn Game.resume(take puzzle: Puzzle, attempt: Attempt) -> Game {
  var game = Game { puzzle, award: attempt.award }
  for hint in attempt.hints {
    if game.puzzle.hidden_cuts.has(hint) { game.hints.push_unique(hint) }
  }

  // This doesn't call `lay`, since the first few cuts may win though they were never alone.
  for cut in attempt.cuts {
    if game.refusal(cut) is none { game.cuts.push(cut) }
  }

  game.award_first_win()
  game
}

// The player has as many cuts as the pancake was made from.
pub fn Game.cuts_allowed(self) -> Size { @puzzle.hidden_cuts.size }

pub fn Game.topping_in_the_way(self, cut: Cut) -> Topping? {
  claim if result is some(topping) {
    @puzzle.toppings.has(topping) and goes_through(cut, topping.center)
  } else {
    every topping in @puzzle.toppings { not goes_through(cut, topping.center) }
  }

  prove every topping in @puzzle.toppings {
    cut.touches(topping.center) == goes_through(cut, topping.center)
  } by {
    geometry.touching_is_exact(cut, topping.center)
  }

  @puzzle.toppings.first_where(topping => cut.touches(topping.center))
}

pub type Refusal = through(Topping) | already_laid | no_cuts_left

fn Game.refusal(self, cut: Cut) -> Refusal? {
  if @cuts.has(cut) { return :already_laid }
  if @topping_in_the_way(cut) is some(topping) { return :through(topping) }
  if @cuts.size == @cuts_allowed() { :no_cuts_left } else { none }
}

pub fn Game.lay(edit self, cut: Cut) {
  claim succeeds
    == ((old @cuts).size < @puzzle.hidden_cuts.size
      and not (old @cuts).has(cut)
      and every topping in @puzzle.toppings { not cut.touches(topping.center) })
  claim if fails Refusal.through(topping) {
    @puzzle.toppings.has(topping) and goes_through(cut, topping.center)
  }

  claim @cuts == if succeeds { old @cuts + [cut] } else { old @cuts }
  claim @puzzle == old @puzzle and @hints == old @hints

  if @refusal(cut) is some(refusal) { fail refusal }
  @cuts.push(cut)
  @award_first_win()
}

// Takes back a cut, if it has been laid.
pub fn Game.lift(edit self, cut: Cut) {
  claim every other: Cut {
    @cuts.has(other) == (other != cut and (old @cuts).has(other))
  }

  // The others stay in the order that they were laid, which undo and the colors rely on.
  claim @cuts == (old @cuts).filter(other => other != cut)
  claim @puzzle == old @puzzle and @hints == old @hints

  if @cuts.find(cut) is some(index) { @cuts.remove(index) }
  @award_first_win()
}

fn Game.award_first_win(edit self) {
  if @award is none and @is_won() { @award = Award.for_hints(@hints, @puzzle.hidden_cuts) }
}

// Reveals one more hidden cut, and prefers one that the player hasn't found. Returns none once
// they've all been revealed.
pub fn Game.reveal_hint(edit self) -> Cut? {
  claim (result is none) == every cut in @puzzle.hidden_cuts { (old @hints).has(cut) }
  claim if result is some(hint) {
    @puzzle.hidden_cuts.has(hint) and not (old @hints).has(hint) and @hints == old @hints + [hint]
  } else {
    @hints == old @hints
  }

  claim if result is some(hint) and @cuts.has(hint) {
    every cut in @puzzle.hidden_cuts { @cuts.has(cut) or (old @hints).has(cut) }
  }

  claim @cuts == old @cuts and @puzzle == old @puzzle

  secrets = @puzzle.hidden_cuts.filter(cut => not @hints.has(cut))
  hint: Cut = try (secrets.first_where(cut => not @cuts.has(cut)) else secrets.first())
  @hints.push(hint)
  hint
}

// What lies on each piece, and which piece each guest has.
pub data Service { tallies: List<Tally>, plates: List<Plate> }

pub fn Game.service(self) -> Service {
  claim result.tallies == tally_pieces(@puzzle.toppings, @cuts)
  claim is_fair(@puzzle.orders, result.tallies, result.plates)
  claim every other: List<Plate> {
    if is_fair(@puzzle.orders, result.tallies, other) { served(other) <= served(result.plates) }
  }

  claim favors_earlier(@puzzle.orders, result.tallies, result.plates)

  tallies = tally_pieces(@puzzle.toppings, @cuts)
  plates = serve(@puzzle.orders, tallies)
  Service { tallies, plates }
}

pub fn Game.is_won(self) -> Bool {
  claim result == (served(@service().plates) == @puzzle.orders.size)

  // Laying all of the hidden cuts wins, in any order.
  claim if every cut in @puzzle.hidden_cuts { @cuts.has(cut) } { result } by {
    pigeonhole(@puzzle.hidden_cuts, cut => cut, @cuts)
    puzzle.order_of_cuts_is_ignored(@puzzle.hidden_cuts, @cuts, @puzzle.toppings, @puzzle.orders)
  }

  puzzle.serves_everyone(@cuts, @puzzle.toppings, @puzzle.orders)
}
