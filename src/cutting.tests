// Laying cuts, having them refused, and lifting them.
import ./app { App }
import ./game { Game }
import ./geometry { Cut }
import ./knife { cut_name }
import ./palette
import ./pieces { Topping }
import ./samples { across, lay_hidden_cuts, messy, sample_puzzle, upright }
import ./screens { pancake_on }
import ./sessions {
  cuts_after, frame_after, left, right, sample_app, screen_after, shows_ink, type_keys,
}

test "a cut through a topping is refused, and names it" {
  var game = Game.new(sample_puzzle())
  expect game.lay(messy) fails :through(Topping { kind: :berry, .. })
  expect game.cuts == []
}

test "a cut can't be laid twice, or once they've all been used" {
  var game = Game.new(sample_puzzle())
  game.lay(upright)
  expect game.lay(upright) fails :already_laid
  game.lay(Cut.between(0, 1))
  expect game.lay(across) fails :no_cuts_left
}

test "a cut that's lifted can be used elsewhere" {
  var game = Game.new(sample_puzzle())
  game.lay(Cut.between(0, 1))
  game.lay(upright)
  game.lift(Cut.between(0, 1))
  game.lay(across)
  expect game.cuts == [upright, across] and game.is_won()
}

test "two letters lay a cut, in either order and either case" {
  expect cuts_after(each("ai", "ia", "AI")) == [upright]
}

test "the right arrow moves clockwise, and the left one back" {
  (keys, letter) = each(("", 'A'), (right, 'B'), (left, 'P'), ("pp{right}", 'A'))
  var app = sample_app()
  marked = pancake_on(frame_after(edit app, keys)).cells.filter(cell => cell.style.reverse)
  expect marked.map(cell => cell.symbol) == [letter]
}

test "the arrows go around the rim, and Space or Enter picks" {
  expect cuts_after("{left.repeat(4)} {right.repeat(8)}\r") == [across]
}

test "a half-picked cut can be canceled without losing the last one" {
  expect screen_after("aib").contains("From B to where?")
  expect cuts_after("aib{each("b", "\x1b", "u")}em") == [upright, across]
}

test "a cut through a topping is refused, until the next key" {
  expect cuts_after("ck") == [] and screen_after("ck").contains("C-K would go through a berry.")
  expect cuts_after("ckai") == [upright] and not screen_after("cka").contains("would go through")
}

test "a refusal names the kind of topping that's in the way" {
  expect screen_after("en").contains("E-N would go through a nut.")
  expect screen_after("ci").contains("C-I would go through a pat of butter.")
}

test "a cut too many is refused" {
  expect cuts_after("aiabem").size == 2 and screen_after("aiabem").contains("No cuts left.")
  expect screen_after("aiab").contains("Someone is still hungry.")
}

test "a refused cut stays in sight until the next move, in red if a topping was in its way" {
  expect shows_ink("ck", palette.blocked_color) and not shows_ink("ck", palette.aim_color)
  expect shows_ink("aiabem", palette.aim_color) and not shows_ink("aiabem", palette.blocked_color)

  move = each("a", " ", left, "\x1b", "u", "?")
  expect not shows_ink("ck{move}", palette.blocked_color)
  expect not shows_ink("aiabem{move}", palette.aim_color)
}

test "undo lifts the last cut, and picking a cut again lifts that one" {
  expect cuts_after("aiem{each("u", "\x7f")}") == [upright]
  expect cuts_after("aiuu") == []
  expect cuts_after("aiemia") == [across] and screen_after("aiemia").contains("Lifted A-I.")
}

test "undo goes back through the cuts in order, after an earlier one was lifted" {
  var app = App.new(0, 7)
  lay_hidden_cuts(edit app.game)
  var expected = copy app.game.cuts
  _ = type_keys(edit app, cut_name(expected.remove(each(0..4))))
  while not expected.is_empty() {
    expect app.game.cuts == expected
    _ = type_keys(edit app, "u")
    _ = expected.pop()
  }

  expect app.game.cuts == []
}

test "with no cuts left, a cut through a topping is still refused for the topping" {
  var app = App.new(8, 7)
  expect type_keys(edit app, "cifodoai").contains("Cuts  C-I  F-O  D-O  A-I")
  expect type_keys(edit app, "ae").contains("A-E would go through a pat of butter.")
  expect type_keys(edit app, "ab")
    .contains("No cuts left. Press U, or pick a cut's two notches to lift it.")
}
