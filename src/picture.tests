import ./app { App }
import ./pieces { Kind }
import ./puzzle
import ./samples { across, lay_hidden_cuts, plain_game, sample_puzzle, upright }
import ./screens {
  Dot, Scale, cells_of, distance, distance_to_cut, distance_to_line, large_screen, pancake_on,
  sides, small_screen,
}
import ./sessions { frame_after, sample_app }

fn drawn(game: Game, zoom: Zoom, knife: Knife = Knife {}) -> Frame {
  var frame = Frame.new((zoom.columns(), zoom.rows()))
  draw(edit frame, game, knife, knife.aim(), zoom)
  frame
}

fn scale_of(frame: Frame, zoom: Zoom) -> Scale {
  Scale { column: frame.columns / 2, row: frame.rows / 2, width: zoom.pixel }
}

fn dots_of(game: Game, zoom: Zoom, knife: Knife = Knife {}) -> List<Dot> {
  frame = drawn(game, zoom, knife)
  scale_of(frame, zoom).dots_of(cells_of(frame))
}

fn is_along(cut: Cut, dot: Dot, zoom: Zoom) -> Bool {
  distance_to_cut(cut, dot.point).abs() <= F64(zoom.pixel / 2)
}

fn solved(seed: Int) -> Game {
  var game = Game.new(kitchen.cook(seed, 7))
  lay_hidden_cuts(edit game)
  game
}

// Expects one color for each piece and one piece for each color, and returns how many there are.
fn count_colors(game: Game, zoom: Zoom) -> Int {
  var seen = List<(List<Bool>, Color)>()
  for dot in dots_of(game, zoom) {
    is_covered = distance(dot.point, middle) > 640.0
      or game.puzzle.toppings.any(topping => distance(dot.point, topping.center) <= 40.0)
      or game.cuts.any(cut => is_along(cut, dot, zoom))
    if not is_covered { seen.push_unique((sides(game.cuts, dot.point), dot.color)) }
  }

  for (piece, color) in seen {
    expect seen.all(((other, other_color)) => (other == piece) == (other_color == color))
  }

  seen.size
}

// Lays two of the four cuts, hints at a third and aims along the last, and returns the lines' dots.
fn lines_among(toppings: [Topping], cuts: [Cut], zoom: Zoom) -> List<Dot> {
  var game = Game.new(puzzle.Puzzle.of(toppings, [], cuts) else panic("those cuts aren't clear"))
  for cut in cuts[..2] { game.lay(cut) }
  _ = game.reveal_hint()

  knife = Knife { start: cuts[3].from, at: cuts[3].to }
  inks = [palette.cut_color, palette.hint_color, palette.aim_color]
  dots_of(game, zoom, knife).filter(dot => inks.has(dot.color))
}

fn has_ink(game: Game, color: Color) -> Bool {
  drawn(game, :small).runs().any(row => row.any(run => run.style.color == color))
}

const letters = "ABCDEFGHIJKLMNOP"

test "every notch and topping is drawn once" {
  game = solved(each(0..5))
  text = drawn(game, each(Zoom.all)).text()
  expect "ABCDEFGHIJKLMNOP".chars.all(letter => text.count("{letter}") == 1)
  for kind in pieces.Kind.all {
    expect text.count(palette.topping_symbol(kind))
      == game.puzzle.toppings.count(t => t.kind == kind)
  }
}

test "a topping's cell is centered on it, so it's drawn on its own side of every cut" {
  zoom = each(Zoom.all)
  for topping in solved(each(0..5)).puzzle.toppings {
    (column, row) = zoom.cell_at(topping.center.x, topping.center.y)
    expect zoom.cell_center(column, row) == topping.center
  }
}

test "each piece is painted in its own color" {
  var game = Game.new(sample_puzzle())
  game.lay(upright)
  game.lay(across)
  runs = drawn(game, each(Zoom.all)).runs().flat_map(row => row)
  for piece in 0..pieces.piece_count {
    expect runs.any(run => run.style.background == palette.piece_color(piece)) == (piece < 4)
  }
}

test "eleven pieces have eleven colors" {
  cuts = [Cut.between(0, 7), Cut.between(2, 11), Cut.between(4, 13), Cut.between(6, 14)]
  var game = plain_game(cuts)
  for cut in cuts { game.lay(cut) }
  expect count_colors(game, :large) == 11
}

test "no two pieces share a color, whatever the cuts" (cuts: [Cut; 4], zoom: Zoom) {
  var game = plain_game([upright, across, Cut.between(0, 1), Cut.between(1, 2)])
  for cut in cuts {
    if not game.cuts.has(cut) { game.lay(cut) }
  }

  expect count_colors(game, zoom) >= 1
}

test "no two pieces share a color among toppings and guests" {
  expect count_colors(solved(each(0..5)), each(Zoom.all)) >= 8
}

test "a cut shows without color" {
  var game = Game.new(sample_puzzle())
  game.lay(upright)
  lines = drawn(game, :small).text().lines().map(line => line.char_list())
  expect lines[2..19].all(line => line[22] == '█')
}

test "a cut that just misses a topping isn't drawn as going under it" {
  // This pancake's B-H runs down x = 260, and three of its toppings are at x = 216.
  column = dots_of(solved(35), :large).filter(dot => dot.point.x == 252 and dot.point.y.abs() < 624)
  expect not column.is_empty() and column.all(dot => dot.color == palette.cut_color)
}

test "toppings hide no part of a line that misses them" (seed: Int, zoom: Zoom) {
  made = kitchen.cook(seed, 7)
  lines = lines_among([], made.hidden_cuts, zoom)
  expect not lines.is_empty() and lines_among(made.toppings, made.hidden_cuts, zoom) == lines
}

test "aiming marks the toppings in the way, and the notches that are clear" {
  frame = drawn(Game.new(sample_puzzle()), :small, Knife { start: 2, at: 10 })
  runs = frame.runs().flat_map(row => row)
  expect runs.filter(run => run.style.background == palette.blocked_color).map(run => run.text)
    == ["●", "●"]
  expect runs.any(run => run.text == "K" and run.style.dim and run.style.reverse)
  expect runs.any(run => run.text == "A" and run.style.color == :green)
}

test "a hint is drawn until that cut is laid" {
  var game = Game.new(sample_puzzle())
  expect not has_ink(game, palette.hint_color)
  _ = game.reveal_hint()
  expect has_ink(game, palette.hint_color)
  game.lay(upright)
  expect not has_ink(game, palette.hint_color)
}

test "each hint draws one more cut, and only that one" {
  zoom = each(Zoom.all)
  var game = Game.new(kitchen.cook(each(0..5), 7))
  for shown in 1..=4 {
    _ = game.reveal_hint()
    dashes = dots_of(game, zoom).filter(dot => dot.color == palette.hint_color)
    expect dashes.all(dot => game.visible_hints.any(hint => is_along(hint, dot, zoom)))

    // A cut is drawn if it has several dashes that no other hint accounts for.
    drawn_cuts = game.puzzle.hidden_cuts.filter(cut => {
      others = game.visible_hints.filter(hint => hint != cut)
      dashes.count(
        dot => is_along(cut, dot, zoom) and not others.any(other => is_along(other, dot, zoom))
      ) >= 5
    })

    expect drawn_cuts.size == shown and drawn_cuts.all(cut => game.visible_hints.has(cut))
  }
}

test "the letters run clockwise from the top" {
  var app = sample_app()
  pancake = pancake_on(frame_after(edit app, "", each(small_screen, large_screen)))
  for index, letter in letters.char_list() {
    place = pancake.rim_beside(letter)
    degrees = F64(place.x).atan2(F64(-place.y)).to_degrees()
    expect ((if degrees < 0.0 { degrees + 360.0 } else { degrees }) - 22.5 * F64(index)).abs() < 4.0
  }
}

test "a cut is drawn between the two letters that were typed, and listed by them" {
  size = each(small_screen, large_screen)
  first = each(0..15)
  for second in first + 1..16 {
    (from, to) = (letters.char_list()[first], letters.char_list()[second])
    var app = App { seed: 0, level: 1, game: plain_game([upright]) }
    frame = frame_after(edit app, "{from}{to}", size)
    expect frame.text().contains("Cuts  {from}-{to}")

    // The notches are over seven small pixels apart, so no other cut comes this close.
    pancake = pancake_on(frame)
    slack = F64(2 * pancake.scale.width)
    (start, end) = (pancake.rim_beside(from), pancake.rim_beside(to))
    line = pancake.dots().filter(dot => dot.color == palette.cut_color)
    expect line.all(dot => distance_to_line(start, end, dot.point).abs() <= slack)
    expect [start, end].all(notch => line.any(dot => distance(dot.point, notch) <= slack))
  }
}

test "each topping's symbol is drawn just where it lies, in its kind's colors" {
  var app = App.new(each(0..5), 7)
  pancake = pancake_on(frame_after(edit app, "", each(small_screen, large_screen)))
  for (kind, symbol) in [(Kind.berry, '●'), (:nut, '▲'), (:butter, '■')] {
    centers = app.game.puzzle.toppings
      .filter(topping => topping.kind == kind)
      .map(topping => topping.center)
    expect pancake.places_of(symbol) == centers.sorted_by(center => (center.y, center.x))
    expect pancake.cells.all(
      cell => cell.symbol != symbol or cell.style == palette.topping_style(kind)
    )
  }
}

test "the green notches are just those that a cut can reach" {
  var app = App.new(each(0..3), 7)
  start = letters.char_list()[each(0..16)]
  for cell in pancake_on(frame_after(edit app, "{start}")).cells {
    notch = letters.char_list().find(cell.symbol) else continue
    var tried = copy app
    tried.pick(geometry.Notch(notch))
    expect (cell.style.color == :green) == (tried.game.cuts.size == 1)
  }
}
