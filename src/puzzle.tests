import ./samples { across, messy, sample_orders, sample_toppings, upright }

fn is_accepted(hidden_cuts: [Cut]) -> Bool {
  Puzzle.of(sample_toppings, sample_orders, hidden_cuts) is not none
}

test "cuts that serve everyone make a puzzle" { expect is_accepted([upright, across]) }

test "cuts that leave a guest hungry don't make a puzzle" {
  expect not is_accepted([upright]) and not is_accepted([])
}

test "cuts that the player couldn't lay don't make a puzzle" {
  expect not is_accepted([upright, across, messy])
  expect not is_accepted([upright, across, upright])

  trims = [Cut.between(0, 1), Cut.between(1, 2), Cut.between(2, 3)]
  expect is_accepted([upright, across, trims[0], trims[1]])
  expect not is_accepted([upright, across, trims[0], trims[1], trims[2]])
}
