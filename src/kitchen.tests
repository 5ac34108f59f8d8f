import ./game { Game }
import ./samples { lay_hidden_cuts }

fn check_pancake(seed: Int, level: Level) {
  made = cook(seed, level)
  recipe = recipe_for(level)
  expect made.hidden_cuts.size == recipe.cuts and made.orders.size == recipe.guests
  expect Kind.all.all(kind => made.toppings.any(topping => topping.kind == kind))
  expect tally_pieces(made.toppings, made.hidden_cuts).all(tally => tally.total() <= 5)
  for index, topping in made.toppings {
    for other in made.toppings[..index] {
      expect topping.center.squared_distance(other.center) > (2 * geometry.topping_radius).pow(2)
    }
  }

  var game = Game.new(made)
  expect not game.is_won()
  lay_hidden_cuts(edit game)
  expect game.is_won()
}

test "any seed and level make a pancake that its hidden cuts solve" (seed: Int, level: Level) {
  check_pancake(seed, level)
}

test "the first hundred seeds of each recipe make pancakes that their hidden cuts solve" {
  level = each(1..=7)
  for seed in 0..100 { check_pancake(seed, level) }
}

test "the seed and the level decide the pancake" {
  expect cook(5, 7) == cook(5, 7)
  expect cook(5, 7) != cook(6, 7) and cook(5, 7) != cook(5, 8)
}
