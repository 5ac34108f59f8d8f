// Why every pancake that the kitchen makes is solved by its hidden cuts.
part of kitchen

spec fn is_clear_spot(cuts: [Cut], spot: Point) -> Bool {
  spot.squared_distance(middle) <= farthest_topping * farthest_topping
    and every cut in cuts { not cut.touches(spot) }
}

spec fn centers_on(centers: [Point], cuts: [Cut], piece: Int) -> Int {
  centers.count(center => piece_at(cuts, center) == piece)
}

proof fn one_center_each(centers: [Point], cuts: [Cut], helpings: [Piece], piece: Piece) {
  require cuts.size <= max_cuts and centers.size == helpings.size
  require helpings.all_distinct(helping => helping)
  require every index in 0..centers.size { piece_at(cuts, centers[index]) == helpings[index] }

  claim centers_on(centers, cuts, piece) == Int(helpings.has(piece))

  spec last = centers.size - 1
  if last >= 0 {
    one_center_each(centers[..last], cuts, helpings[..last], piece)
  }
}

proof fn one_topping_each(toppings: [Topping], centers: [Point], cuts: [Cut], piece: Piece) {
  require cuts.size <= max_cuts and toppings.size == centers.size
  require every index in 0..centers.size { toppings[index].center == centers[index] }

  claim toppings_on(toppings, cuts, piece) == centers_on(centers, cuts, piece)

  spec last = centers.size - 1
  if last >= 0 {
    one_topping_each(toppings[..last], centers[..last], cuts, piece)
  }
}

// Each guest can have the piece that they described.
proof fn helpings_serve_everyone(
  orders: [Order],
  tallies: [Tally],
  helpings: [Piece],
  plates: List<Plate>,
) {
  require tallies.size == piece_count and orders.size == helpings.size == plates.size
  require helpings.all_distinct(piece => piece)
  require every guest in 0..orders.size {
    plates[guest] == some(helpings[guest]) and orders[guest].accepts(tallies[helpings[guest]])
  }

  claim can_serve_everyone(orders, tallies)

  prove is_fair(orders, tallies, plates) and served(plates) == orders.size
}
