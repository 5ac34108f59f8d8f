import ./samples { across, upright }

const toppings = [
  Topping { kind: :berry, center: Point { x: -200, y: -200 } },
  Topping { kind: :berry, center: Point { x: 200, y: -200 } },
  Topping { kind: :nut, center: Point { x: 300, y: -100 } },
  Topping { kind: :butter, center: Point { x: 200, y: 200 } },
]

test "an uncut pancake is one piece with everything on it" {
  tallies = tally_pieces(toppings, [])
  expect tallies[0] == Tally { berries: 2, nuts: 1, butter: 1 }
  expect tallies[1..].all(tally => tally.total() == 0)
}

test "two crossing cuts share the toppings among four quarters" {
  expect tally_pieces(toppings, [upright, across])[..4]
    == [Tally { berries: 1 }, Tally { berries: 1, nuts: 1 }, Tally {}, Tally { butter: 1 }]
}

test "four cuts that all cross make eleven pieces" {
  cuts = [Cut.between(0, 7), Cut.between(2, 11), Cut.between(4, 13), Cut.between(6, 14)]
  var found = Set<Piece>()
  for x in -676..676 by 4 {
    for y in -676..676 by 4 {
      point = Point { x, y }
      if point.squared_distance(middle) < 676 * 676 { found.add(piece_at(cuts, point)) }
    }
  }

  expect found.size == 11
}
