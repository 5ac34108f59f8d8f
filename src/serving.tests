const any_berry = Order { berries: :at_least(1) }
const berry_no_nuts = Order { berries: :at_least(1), nuts: :exactly(0) }

test "an easygoing guest gives way to a fussy one" {
  tallies = [Tally { berries: 1 }, Tally { berries: 1, nuts: 1 }]
  expect serve([any_berry, berry_no_nuts], tallies) == [1, 0]
}

test "a piece that suits two guests serves only the first" {
  expect serve([any_berry, any_berry], [Tally { berries: 2 }]) == [0, none]
}

test "the last guest goes without, even if an earlier one has to move" {
  tallies = [Tally { berries: 1 }, Tally { berries: 1, nuts: 1 }]
  expect serve([any_berry, berry_no_nuts, any_berry], tallies) == [1, 0, none]
  expect serve([berry_no_nuts, berry_no_nuts, any_berry], tallies) == [0, none, 1]
}

test "serving works with no guests, or no pieces" {
  expect serve([], [Tally { berries: 1 }]) == []
  expect serve([any_berry], []) == [none]
}

test "a whole row of guests moves along to make room for the last" {
  orders = List.filled_by(8, guest => Order { berries: :at_least(guest + 1) })
  tallies = List.filled_by(8, piece => Tally { berries: 8 - piece })
  expect serve(orders, tallies) == [7, 6, 5, 4, 3, 2, 1, 0]
}

// Tries every way of handing out the pieces.
fn most_served(orders: [Order], tallies: [Tally]) -> Int {
  first = orders.first() else return 0
  var most = most_served(orders[1..], tallies)
  for piece, tally in tallies {
    if not first.accepts(tally) { continue }
    most = max(most, 1 + most_served(orders[1..], tallies[..piece] + tallies[piece + 1..]))
  }

  most
}

// Counts are small, so that guests often want the same pieces.
type Few = Int where 0 <= it <= 2

test "as many guests are served as by trying every way, earliest first" (
  wants: [(Few, Few); 6],
  has: [(Few, Few); 6],
) {
  orders = wants.map(((berries, nuts)) => Order {
    berries: :at_least(berries),
    nuts: if nuts == 2 { :any_amount } else { :exactly(nuts) },
    butter: :exactly(1),
  })

  tallies = has.map(((berries, nuts)) => Tally { berries, nuts, butter: 1 })
  plates = serve(orders, tallies)
  for count in 0..=orders.size {
    expect plates[..count].count(plate => plate is not none)
      == most_served(orders[..count], tallies)
  }
}
