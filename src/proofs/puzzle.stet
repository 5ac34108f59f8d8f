// Why the order of the cuts doesn't matter. Reordering them changes the pieces' numbers, but each
// piece that a guest wants has a topping on it, by which it can be found again.
part of puzzle

// Returns the number that the plate's piece has once the cuts are reordered.
spec fn renumbered(cuts: [Cut], reordered: [Cut], toppings: [Topping], plate: Plate) -> Plate {
  if cuts.size > max_cuts or reordered.size > max_cuts { return none }
  piece = try plate
  marker = try toppings.first_where(topping => piece_at(cuts, topping.center) == piece)
  piece_at(reordered, marker.center)
}

proof fn piece_keeps_its_toppings(
  cuts: [Cut],
  reordered: [Cut],
  toppings: [Topping],
  marker: Topping,
) {
  require cuts.size <= max_cuts and reordered.size <= max_cuts
  require every cut in cuts { reordered.has(cut) }, every cut in reordered { cuts.has(cut) }

  claim every topping in toppings {
    (piece_at(cuts, topping.center) == piece_at(cuts, marker.center))
      == (piece_at(reordered, topping.center) == piece_at(reordered, marker.center))
  }

  claim every kind: Kind {
    lying_on(toppings, cuts, piece_at(cuts, marker.center), kind)
      == lying_on(toppings, reordered, piece_at(reordered, marker.center), kind)
  }

  prove every topping in toppings {
    (piece_at(cuts, topping.center) == piece_at(cuts, marker.center))
      == (piece_at(reordered, topping.center) == piece_at(reordered, marker.center))
  } by {
    only_cuts_divide(cuts, topping.center, marker.center)
    only_cuts_divide(reordered, topping.center, marker.center)
  }
}

proof fn renumbering_is_fair(
  cuts: [Cut],
  reordered: [Cut],
  toppings: [Topping],
  orders: [Order],
  plates: [Plate],
  moved: [Plate],
) {
  require cuts.size <= max_cuts and reordered.size <= max_cuts
  require every cut in cuts { reordered.has(cut) }, every cut in reordered { cuts.has(cut) }
  require is_fair(orders, tally_pieces(toppings, cuts), plates)
  require every plate in plates { plate is not none }
  require moved == plates.map(plate => renumbered(cuts, reordered, toppings, plate))

  claim is_fair(orders, tally_pieces(toppings, reordered), moved)
  claim every plate in moved { plate is not none }

  spec before = tally_pieces(toppings, cuts)
  spec after = tally_pieces(toppings, reordered)
  prove every guest in 0..plates.size {
    plates[guest] is some(piece)
      and moved[guest] is some(number)
      and number < after.size
      and after[number] == before[piece]
  } by {
    spec piece = plates[guest] else 0
    if toppings.first_where(topping => piece_at(cuts, topping.center) == piece) is some(marker) {
      piece_keeps_its_toppings(cuts, reordered, toppings, marker)
    }
  }

  prove every marker in toppings {
    every topping in toppings {
      if piece_at(reordered, topping.center) == piece_at(reordered, marker.center) {
        piece_at(cuts, topping.center) == piece_at(cuts, marker.center)
      }
    }
  } by {
    piece_keeps_its_toppings(cuts, reordered, toppings, marker)
  }
}
