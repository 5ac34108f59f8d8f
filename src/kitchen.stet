// Makes new pancakes. It hides some cuts, scatters toppings around them, and then has each guest
// describe one of the pieces.
import random { Rng }
import ./geometry { Cut, Point, middle, notch_count }
import ./orders { Order, Wish }
import ./pieces { Kind, Piece, Tally, Topping, max_cuts, piece_at, piece_count, tally_pieces }
import ./puzzle { Puzzle }

pub type Level = Int where it >= 1

data Recipe { cuts: Size, guests: Size, toppings: Size }

table recipe_for(level: Level) -> Recipe {
  1    => Recipe { cuts: 1, guests: 2, toppings: 6 }
  2    => Recipe { cuts: 2, guests: 3, toppings: 9 }
  3    => Recipe { cuts: 2, guests: 4, toppings: 11 }
  4    => Recipe { cuts: 3, guests: 5, toppings: 13 }
  5    => Recipe { cuts: 3, guests: 6, toppings: 15 }
  6    => Recipe { cuts: 4, guests: 7, toppings: 16 }
  else => Recipe { cuts: 4, guests: 8, toppings: 18 }
}

// Toppings sit on a grid with the shape of a terminal's cells, so that each is drawn just where it
// is.
pub const grid_width = 36
pub const grid_height = 2 * grid_width

// These keep toppings clear of the crust and of each other, and keep orders short.
const farthest_topping = 590
const topping_spacing = 125
const most_toppings_on_a_piece = 5

// A piece with room for fewer toppings than this is too small to offer a guest.
const smallest_helping = 5

// The same seed and level always give the same pancake.
pub fn cook(seed: Int, level: Level) -> Puzzle {
  recipe = recipe_for(level)
  var rng = random.stream(seed, level)
  loop {
    cuts = hide_cuts(recipe.cuts, edit rng)
    var spots = spots_clear_of(cuts)
    rng.shuffle(edit spots)
    helpings = rng.sample(large_pieces(cuts, spots), recipe.guests)
    if helpings.size < recipe.guests { continue }

    toppings = scatter(recipe.toppings, cuts, spots, helpings, edit rng)
    tallies = tally_pieces(toppings, cuts)
    orders = helpings.map(piece => order_for(tallies[piece], edit rng))
    return Puzzle.of(toppings, orders, cuts) else panic("the hidden cuts don't solve the pancake")
  }
}

// Each cut spans at least a quarter of the rim, so that it does more than trim the edge.
fn hide_cuts(count: Size, edit rng: Rng) -> List<Cut> {
  var cuts = List<Cut>()
  while cuts.size < count {
    start = rng.below(notch_count)
    span = rng.between(notch_count / 4, notch_count / 2)
    cuts.push_unique(Cut.between(start, (start + span) % notch_count))
  }

  cuts
}

// Returns every place where a topping could go.
fn spots_clear_of(cuts: [Cut]) -> List<Point> {
  columns = farthest_topping / grid_width
  rows = farthest_topping / grid_height
  var spots = List<Point>()
  for row in -rows..=rows {
    for column in -columns..=columns {
      spot = Point { x: column * grid_width, y: row * grid_height }
      is_inside = spot.squared_distance(middle) <= farthest_topping * farthest_topping
      if is_inside and not cuts.any(cut => cut.touches(spot)) { spots.push(spot) }
    }
  }

  spots
}

fn large_pieces(cuts: [Cut], spots: [Point]) -> List<Piece> {
  var room = [0; piece_count]
  for spot in spots { room[piece_at(cuts, spot)] += 1 }

  var large = List<Piece>()
  for piece in 0..piece_count {
    if room[piece] >= smallest_helping { large.push(piece) }
  }

  large
}

// Puts a topping on each helping, and then more wherever they fit, until there are `count`.
fn scatter(
  count: Size,
  cuts: [Cut],
  spots: [Point],
  helpings: [Piece],
  edit rng: Rng,
) -> List<Topping> {
  var centers = helpings.map(piece => {
    spots.first_where(spot => piece_at(cuts, spot) == piece) else panic("a helping has no room")
  })

  for spot in spots {
    if centers.size >= count { break }
    is_crowded =
      centers.any(center => center.squared_distance(spot) < topping_spacing * topping_spacing)
    neighbors = centers.count(center => piece_at(cuts, center) == piece_at(cuts, spot))
    if not is_crowded and neighbors < most_toppings_on_a_piece { centers.push(spot) }
  }

  // The kinds are dealt in turn, so that every pancake has some of each.
  rng.shuffle(edit centers)
  List.filled_by(centers.size, index => Topping {
    kind: Kind.all[index % Kind.all.size],
    center: centers[index],
  })
}

// Describes the piece exactly, except that most guests are easygoing about one kind of topping.
fn order_for(tally: Tally, edit rng: Rng) -> Order {
  easygoing_about = Kind.all.get(rng.below(Kind.all.size + 1))
  [berries, nuts, butter] = Kind.all.map(kind => {
    count = tally.count(kind)
    if easygoing_about == kind { loose_wish(count, tally, edit rng) } else { Wish.exactly(count) }
  }) else panic("there are three kinds")

  Order { berries, nuts, butter }
}

fn loose_wish(count: Size, tally: Tally, edit rng: Rng) -> Wish {
  is_only_topping = count == tally.total()
  if is_only_topping or (count > 0 and rng.chance(0.6)) {
    :at_least(rng.between(1, count))
  } else {
    :any_amount
  }
}
