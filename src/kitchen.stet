// Makes new pancakes. It hides some cuts, scatters toppings around them, and then has each guest
// describe one of the pieces.
part proofs/kitchen

import random { Rng }
import ./geometry { Cut, Point, middle, notch_count }
import ./orders { Order, Wish }
import ./pieces { Kind, Piece, Tally, Topping, max_cuts, piece_at, piece_count, tally_pieces }
import ./puzzle { Puzzle, can_serve_everyone }
import ./serving { Plate, is_fair, served }

pub type Level = Int where it >= 1

data Recipe { cuts: Size, guests: Size, toppings: Size }

table recipe_for(level: Level) -> Recipe {
  1    => Recipe { cuts: 1, guests: 2, toppings: 6 }
  2    => Recipe { cuts: 2, guests: 3, toppings: 9 }
  3    => Recipe { cuts: 2, guests: 4, toppings: 11 }
  4    => Recipe { cuts: 3, guests: 5, toppings: 13 }
  5    => Recipe { cuts: 3, guests: 6, toppings: 15 }
  6    => Recipe { cuts: 4, guests: 7, toppings: 16 }
  else => Recipe { cuts: 4, guests: 8, toppings: 18 }
}

// Toppings sit on a grid with the shape of a terminal's cells, so that each is drawn just where it
// is.
pub const grid_width = 36
pub const grid_height = 2 * grid_width

// These keep toppings clear of the crust and of each other, and keep orders short.
const farthest_topping = 590
const topping_spacing = 125
const most_toppings_on_a_piece = 5

// A piece with room for fewer toppings than this is too small to offer a guest.
const smallest_helping = 5

spec fn toppings_on(toppings: [Topping], cuts: [Cut], piece: Int) -> Int {
  toppings.count(topping => piece_at(cuts, topping.center) == piece)
}

// The same seed and level always give the same pancake.
pub fn cook(seed: Int, level: Level) -> Puzzle {
  // The matching recurses, but no deeper than there are guests.
  claim never panics except ["deep recursion"]
  claim result.orders.size >= 2
  claim if level == 1 { result.hidden_cuts.size == 1 and result.orders.size == 2 }
  claim if level >= 7 { result.hidden_cuts.size == 4 and result.orders.size == 8 }

  // Orders stay short enough to read.
  claim every piece: Piece { toppings_on(result.toppings, result.hidden_cuts, piece) <= 5 }

  recipe = recipe_for(level)
  var rng = random.stream(seed, level)
  loop {
    cuts = hide_cuts(recipe.cuts, edit rng)
    var spots = spots_clear_of(cuts)
    rng.shuffle(edit spots)
    helpings = rng.sample(large_pieces(cuts, spots), recipe.guests)
    if helpings.size < recipe.guests { continue }

    toppings = scatter(recipe.toppings, cuts, spots, helpings, edit rng)
    tallies = tally_pieces(toppings, cuts)
    prove every piece in helpings { tallies[piece].total() == toppings_on(toppings, cuts, piece) }

    orders = helpings.map(piece => order_for(tallies[piece], edit rng))
    proof helpings_serve_everyone(orders, tallies, helpings, helpings.map(piece => some(piece)))

    // The claim that this never panics shows that the check can't fail.
    return Puzzle.of(toppings, orders, cuts) else panic("the hidden cuts don't solve the pancake")
  }
}

// Each cut spans at least a quarter of the rim, so that it does more than trim the edge.
fn hide_cuts(count: Size, edit rng: Rng) -> List<Cut> {
  claim result.size == count and result.all_distinct(cut => cut)

  var cuts = List<Cut>()
  while cuts.size < count {
    start = rng.below(notch_count)
    span = rng.between(notch_count / 4, notch_count / 2)
    cuts.push_unique(Cut.between(start, (start + span) % notch_count))
  }

  cuts
}

// Returns every place where a topping could go.
fn spots_clear_of(cuts: [Cut]) -> List<Point> {
  claim result.size <= 33 * 17
  claim every spot in result { is_clear_spot(cuts, spot) }

  columns = farthest_topping / grid_width
  rows = farthest_topping / grid_height
  var spots = List<Point>()
  for row in -rows..=rows {
    for column in -columns..=columns {
      spot = Point { x: column * grid_width, y: row * grid_height }
      is_inside = spot.squared_distance(middle) <= farthest_topping * farthest_topping
      if is_inside and not cuts.any(cut => cut.touches(spot)) { spots.push(spot) }
    }
  }

  spots
}

fn large_pieces(cuts: [Cut], spots: [Point]) -> List<Piece> {
  require cuts.size <= max_cuts

  claim result.all_distinct(piece => piece)
  claim every piece in result {
    any spot in spots { piece_at(cuts, spot) == piece }
  }

  var room = [0; piece_count]
  for index, spot in spots {
    invariant every piece in 0..piece_count {
      0 <= room[piece] <= index
        and if room[piece] > 0 {
          any other in spots { piece_at(cuts, other) == piece }
        }
    }

    room[piece_at(cuts, spot)] += 1
  }

  var large = List<Piece>()
  for piece in 0..piece_count {
    invariant every done in large { done < piece and room[done] > 0 }

    if room[piece] >= smallest_helping { large.push(piece) }
  }

  large
}

// Puts a topping on each helping, and then more wherever they fit, until there are `count`.
fn scatter(
  count: Size,
  cuts: [Cut],
  spots: [Point],
  helpings: [Piece],
  edit rng: Rng,
) -> List<Topping> {
  require cuts.size <= max_cuts
  proved require helpings.all_distinct(piece => piece)
  proved require every spot in spots { is_clear_spot(cuts, spot) }
  proved require every piece in helpings {
    any spot in spots { piece_at(cuts, spot) == piece }
  }

  claim never panics
  claim result.size <= max(count, helpings.size)
  claim every topping in result { is_clear_spot(cuts, topping.center) }
  claim every piece in helpings { toppings_on(result, cuts, piece) >= 1 }
  claim every piece: Piece { toppings_on(result, cuts, piece) <= most_toppings_on_a_piece }

  var centers = helpings.map(piece => {
    spots.first_where(spot => piece_at(cuts, spot) == piece) else panic("a helping has no room")
  })

  prove every index in 0..centers.size { piece_at(cuts, centers[index]) == helpings[index] }
  prove every piece: Piece { centers_on(centers, cuts, piece) == Int(helpings.has(piece)) } by {
    one_center_each(centers, cuts, helpings, piece)
  }

  for spot in spots {
    invariant centers.size <= max(count, helpings.size)
    invariant every center in centers { is_clear_spot(cuts, center) }
    invariant every piece in helpings { centers_on(centers, cuts, piece) >= 1 }
    invariant every piece: Piece { centers_on(centers, cuts, piece) <= most_toppings_on_a_piece }

    if centers.size >= count { break }
    is_crowded =
      centers.any(center => center.squared_distance(spot) < topping_spacing * topping_spacing)
    neighbors = centers.count(center => piece_at(cuts, center) == piece_at(cuts, spot))
    if not is_crowded and neighbors < most_toppings_on_a_piece { centers.push(spot) }
  }

  // The kinds are dealt in turn, so that every pancake has some of each.
  spec placed = centers
  rng.shuffle(edit centers)
  prove every center in centers { is_clear_spot(cuts, center) }
  toppings = List.filled_by(centers.size, index => Topping {
    kind: Kind.all[index % Kind.all.size],
    center: centers[index],
  })

  prove every piece: Piece {
    toppings_on(toppings, cuts, piece) == centers_on(placed, cuts, piece)
  } by {
    prove centers_on(centers, cuts, piece) == centers_on(placed, cuts, piece)
    one_topping_each(toppings, centers, cuts, piece)
  }

  toppings
}

// Describes the piece exactly, except that most guests are easygoing about one kind of topping.
fn order_for(tally: Tally, edit rng: Rng) -> Order {
  proved require 0 < tally.total() <= most_toppings_on_a_piece

  claim never panics
  claim result.accepts(tally)

  easygoing_about = Kind.all.get(rng.below(Kind.all.size + 1))
  [berries, nuts, butter] = Kind.all.map(kind => {
    count = tally.count(kind)
    if easygoing_about == kind { loose_wish(count, tally, edit rng) } else { Wish.exactly(count) }
  }) else panic("there are three kinds")

  Order { berries, nuts, butter }
}

fn loose_wish(count: Size, tally: Tally, edit rng: Rng) -> Wish {
  is_only_topping = count == tally.total()
  if is_only_topping or (count > 0 and rng.chance(0.6)) {
    :at_least(rng.between(1, count))
  } else {
    :any_amount
  }
}
