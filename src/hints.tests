// Each hint reveals one more hidden cut, and the rest stay hidden. picture.tests has the dashes.
import random
import ./app { App }
import ./game { Game, hints_win }
import ./geometry { Cut }
import ./kitchen
import ./puzzle
import ./samples { across, sample_orders, sample_puzzle, sample_toppings, upright }
import ./screens { large_screen, small_screen, top_line }
import ./sessions { cuts_after, frame_after, right, screen_after, type_keys }

// The sample's toppings and orders, with two more hidden cuts that serve nobody.
fn app_hiding(extra_cuts: [Cut]) -> App {
  made = puzzle.Puzzle.of(sample_toppings, sample_orders, [upright, across] + extra_cuts)
  App { seed: 0, level: 7, game: Game.new(made else panic("it's unsolvable")) }
}

test "hints reveal one cut at a time, starting with those not yet found" {
  var game = Game.new(sample_puzzle())
  game.lay(upright)
  expect game.reveal_hint() == across and game.visible_hints == [across]
  expect game.reveal_hint() == upright
  expect game.reveal_hint() is none and game.cuts == [upright]
}

test "laying the hinted cuts wins, in any order" (seed: Int, shuffle: Int) {
  var game = Game.new(kitchen.cook(seed, each(1..=7))), rng = random.new(shuffle)
  while game.reveal_hint() is not none {}

  var hints = copy game.visible_hints
  rng.shuffle(edit hints)
  expect hints_win(game, hints)
  for hint in hints { game.lay(hint) }
  expect game.is_won()
}

test "each ? reveals one more hidden cut, which stays on the screen" {
  expect not screen_after("").contains("A-I")
  expect screen_after("?").contains("the chef cuts A-I.") and not screen_after("?").contains("E-M")
  expect screen_after("??{right}").contains("hints A-I E-M") and cuts_after("??") == []
  expect screen_after("??").contains("the chef cuts E-M.")
  expect screen_after("???").contains("That's every hint.")
  expect screen_after("ai??").contains("your cut A-I is one of the chef's.")
}

test "nothing on the screen depends on a cut that's still hidden" {
  var one = app_hiding([Cut.between(0, 2), Cut.between(6, 8)])
  var other = app_hiding([Cut.between(12, 14), Cut.between(8, 10)])
  keys = each("", "?", "??") + each("", "a", "i", "ac", "ik", "a{right}{right}", "aiem")
  size = each(small_screen, large_screen)
  expect frame_after(edit one, keys, size).runs() == frame_after(edit other, keys, size).runs()
}

test "asking for a hint drops a cut that's half picked" {
  var app = App.new(8, 7)
  expect top_line(type_keys(edit app, "d?")).ends_with("hints C-I")
  expect type_keys(edit app, "o").contains("From O to where?") and app.game.cuts == []
}
