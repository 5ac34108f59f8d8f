// A small puzzle that tests can reason about by hand.
import ./game { Game }
import ./geometry { Cut, Point }
import ./orders { Order }
import ./pieces { Topping }
import ./puzzle { Puzzle }

pub const upright = Cut { from: 0, to: 8 }
pub const across = Cut { from: 4, to: 12 }

// This runs through both berries on the diagonal.
pub const messy = Cut { from: 2, to: 10 }

// Clockwise from the top left, the quarters have a nut, a berry and a nut, butter, and a berry.
pub const sample_toppings = [
  Topping { kind: :nut, center: Point { x: -288, y: -216 } },
  Topping { kind: :berry, center: Point { x: 216, y: -216 } },
  Topping { kind: :nut, center: Point { x: 432, y: -72 } },
  Topping { kind: :butter, center: Point { x: 144, y: 288 } },
  Topping { kind: :berry, center: Point { x: -288, y: 288 } },
]

pub const sample_orders = [
  Order { berries: :exactly(1) },
  Order { berries: :at_least(1), nuts: :exactly(0), butter: :exactly(0) },
  Order { berries: :exactly(0), butter: :exactly(1) },
]

pub fn sample_puzzle() -> Puzzle {
  Puzzle.of(sample_toppings, sample_orders, [upright, across])
    else panic("the sample is unsolvable")
}

// A pancake with no toppings and no guests, on which any cut can be laid.
pub fn plain_game(hidden_cuts: [Cut]) -> Game {
  Game.new(Puzzle.of([], [], hidden_cuts) else panic("those cuts can't be hidden"))
}

// One guest wants the berry and the nut. `upright` serves them, unless `across` parts the two.
pub fn pair_puzzle() -> Puzzle {
  toppings = [
    Topping { kind: :berry, center: Point { x: 216, y: -216 } },
    Topping { kind: :nut, center: Point { x: 216, y: 216 } },
    Topping { kind: :butter, center: Point { x: -216, y: -216 } },
  ]

  order = Order { berries: :exactly(1), nuts: :exactly(1), butter: :exactly(0) }
  Puzzle.of(toppings, [order], [upright, Cut.between(0, 1)]) else panic("the pair is unsolvable")
}

pub fn lay_hidden_cuts(edit game: Game) {
  for cut in copy game.puzzle.hidden_cuts { game.lay(cut) }
}
