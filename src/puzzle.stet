// A pancake and its orders, with hidden cuts that are known to serve every guest.
import ./geometry { Cut }
import ./orders { Order }
import ./pieces { Topping, max_cuts, tally_pieces }
import ./serving { serve }

pub type Puzzle {
  pub readonly toppings: List<Topping>,
  pub readonly orders: List<Order>,
  pub readonly hidden_cuts: List<Cut>,
}
  claim 1 <= @hidden_cuts.size <= max_cuts
  claim are_clean(@hidden_cuts, @toppings)
  claim serves_everyone(@hidden_cuts, @toppings, @orders)

// No cut touches a topping, and none is made twice.
pub fn are_clean(cuts: [Cut], toppings: [Topping]) -> Bool {
  every index, cut in cuts {
    not cuts[..index].has(cut) and toppings.all(topping => not cut.touches(topping.center))
  }
}

pub fn serves_everyone(cuts: [Cut], toppings: [Topping], orders: [Order]) -> Bool {
  require cuts.size <= max_cuts

  serve(orders, tally_pieces(toppings, cuts)).all(plate => plate is not none)
}

// Returns none unless the player could lay these cuts, and would win by them.
pub fn Puzzle.of(toppings: [Topping], orders: [Order], hidden_cuts: [Cut]) -> Puzzle? {
  if not 1 <= hidden_cuts.size <= max_cuts { return none }
  if not are_clean(hidden_cuts, toppings) { return none }
  if not serves_everyone(hidden_cuts, toppings, orders) { return none }
  Puzzle { toppings, orders, hidden_cuts }
}
