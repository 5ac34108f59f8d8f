// Toppings, the pieces that cuts leave, and what lies on each piece.
import ./geometry { Cut, Point, middle, pancake_radius, topping_radius }

pub table Kind | one: Str | several: Str | named: Str {
  berry        | "berry"  | "berries"    | "a berry"
  nut          | "nut"    | "nuts"       | "a nut"
  butter       | "butter" | "butter"     | "a pat of butter"
}

const farthest_center = pancake_radius - topping_radius

// A topping lies wholly on the pancake, so a cut's line can only meet it between the two notches.
pub data Topping { kind: Kind, center: Point }
  where center.squared_distance(middle) <= farthest_center * farthest_center

pub const max_cuts = 4

// A piece is known by the side of each cut that it's on, with a bit for each cut. Some numbers name
// a combination of sides that no part of the pancake has, and nothing lies on those.
pub const piece_count = 1 << max_cuts
pub type Piece = Int where 0 <= it < piece_count

// The first cut has the lowest bit, so one side of a new cut keeps its number, and with it its
// color.
pub fn piece_at(cuts: [Cut], point: Point) -> Piece {
  require cuts.size <= max_cuts

  claim every index in 0..max_cuts {
    has_bit(result, index) == (index < cuts.size and cuts[index].cuts_off(point))
  }

  var piece = 0
  for index, cut in cuts {
    invariant 0 <= piece < 1 << index
    invariant every done in 0..max_cuts {
      has_bit(piece, done) == (done < index and cuts[done].cuts_off(point))
    }

    if cut.cuts_off(point) { piece += 1 << index }
  }

  piece
}

spec fn has_bit(number: Int, index: Int) -> Bool { index >= 0 and number / (1 << index) % 2 == 1 }

// Two points are on the same piece exactly when no cut runs between them.
pub proof fn only_cuts_divide(cuts: [Cut], a: Point, b: Point) {
  require cuts.size <= max_cuts

  claim (piece_at(cuts, a) == piece_at(cuts, b))
    == every cut in cuts { cut.cuts_off(a) == cut.cuts_off(b) }
}

// One side of a new cut keeps its numbers, and with them its colors.
pub proof fn one_side_keeps_its_pieces(before: [Cut], after: [Cut], cut: Cut, point: Point) {
  require after == before + [cut] and after.size <= max_cuts and not cut.cuts_off(point)

  claim piece_at(after, point) == piece_at(before, point)
}

// How many toppings of each kind lie on a piece.
pub data Tally { berries: Size = 0, nuts: Size = 0, butter: Size = 0 }

pub fn Tally.count(self, kind: Kind) -> Size {
  match kind {
    :berry => @berries
    :nut => @nuts
    :butter => @butter
  }
}

pub fn Tally.total(self) -> Int { @berries + @nuts + @butter }

fn Tally.add(edit self, kind: Kind) {
  match kind {
    :berry => @berries += 1
    :nut => @nuts += 1
    :butter => @butter += 1
  }
}

pub spec fn lying_on(toppings: [Topping], cuts: [Cut], piece: Int, kind: Kind) -> Int {
  toppings.count(topping => topping.kind == kind and piece_at(cuts, topping.center) == piece)
}

// Returns what lies on each piece, by the piece's number.
pub fn tally_pieces(toppings: [Topping], cuts: [Cut]) -> List<Tally> {
  require cuts.size <= max_cuts

  claim result.size == piece_count
  claim every piece, tally in result {
    every kind: Kind { tally.count(kind) == lying_on(toppings, cuts, piece, kind) }
  }

  // No topping is lost, and none is counted twice.
  claim result.sum(tally => tally.berries + tally.nuts + tally.butter) == toppings.size

  var tallies = List.filled(piece_count, Tally {})
  for topping in toppings { tallies[piece_at(cuts, topping.center)].add(topping.kind) }
  tallies
}
