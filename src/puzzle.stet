// A pancake and its orders, with hidden cuts that are known to serve every guest.
part proofs/puzzle

import ./geometry { Cut }
import ./orders { Order }
import ./pieces {
  Kind, Tally, Topping, lying_on, max_cuts, only_cuts_divide, piece_at, tally_pieces,
}
import ./serving { Plate, is_fair, serve, served }

pub type Puzzle {
  pub readonly toppings: List<Topping>,
  pub readonly orders: List<Order>,
  pub readonly hidden_cuts: List<Cut>,
}
  claim 1 <= @hidden_cuts.size <= max_cuts
  claim are_clean(@hidden_cuts, @toppings)
  claim serves_everyone(@hidden_cuts, @toppings, @orders)

// No cut touches a topping, and none is made twice.
pub fn are_clean(cuts: [Cut], toppings: [Topping]) -> Bool {
  every index, cut in cuts {
    not cuts[..index].has(cut) and toppings.all(topping => not cut.touches(topping.center))
  }
}

// There's some way to give every guest a piece of their own that's what they ordered.
pub spec fn can_serve_everyone(orders: [Order], tallies: [Tally]) -> Bool {
  any plates: List<Plate> {
    is_fair(orders, tallies, plates) and served(plates) == orders.size
  }
}

pub fn serves_everyone(cuts: [Cut], toppings: [Topping], orders: [Order]) -> Bool {
  require cuts.size <= max_cuts

  claim result == can_serve_everyone(orders, tally_pieces(toppings, cuts))

  plates = serve(orders, tally_pieces(toppings, cuts))

  // These are the plates that settle it, either way.
  prove plates.all(plate => plate is not none) == (served(plates) == orders.size)
  plates.all(plate => plate is not none)
}

// The same cuts serve everyone in whatever order they're laid.
pub proof fn order_of_cuts_is_ignored(
  cuts: [Cut],
  reordered: [Cut],
  toppings: [Topping],
  orders: [Order],
) {
  require cuts.size <= max_cuts and reordered.size <= max_cuts
  require every cut in cuts { reordered.has(cut) }, every cut in reordered { cuts.has(cut) }
  require serves_everyone(cuts, toppings, orders)

  claim serves_everyone(reordered, toppings, orders)

  spec plates = serve(orders, tally_pieces(toppings, cuts))
  spec moved = plates.map(plate => renumbered(cuts, reordered, toppings, plate))
  renumbering_is_fair(cuts, reordered, toppings, orders, plates, moved)
  prove served(moved) == orders.size
}

// Returns none unless the player could lay these cuts, and would win by them.
pub fn Puzzle.of(toppings: [Topping], orders: [Order], hidden_cuts: [Cut]) -> Puzzle? {
  claim (result is not none)
    == (1 <= hidden_cuts.size <= max_cuts
      and hidden_cuts.all_distinct(cut => cut)
      and every cut in hidden_cuts {
        every topping in toppings { not cut.touches(topping.center) }
      }
      and can_serve_everyone(orders, tally_pieces(toppings, hidden_cuts)))
  claim if result is some(made) {
    made.toppings == toppings and made.orders == orders and made.hidden_cuts == hidden_cuts
  }

  if not 1 <= hidden_cuts.size <= max_cuts { return none }
  if not are_clean(hidden_cuts, toppings) { return none }
  if not serves_everyone(hidden_cuts, toppings, orders) { return none }
  Puzzle { toppings, orders, hidden_cuts }
}
