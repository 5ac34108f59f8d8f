// The pancake's rim and the cuts across it. Everything is measured in whole numbers, so no answer
// depends on rounding.
part proofs/geometry

// The pancake is a disc around (0, 0). A circle of this radius passes exactly through whole-number
// points that are almost evenly spaced, and those are the notches.
pub const pancake_radius = 676
pub const topping_radius = 40
pub const notch_count = 16

// This leaves room around the pancake, for the picture's margins.
pub type Coordinate = Int where -1000 <= it <= 1000

// As on the screen, x grows to the right and y grows downward.
pub data Point { x: Coordinate, y: Coordinate }

pub fn Point.squared_distance(self, other: Point) -> Int {
  (@x - other.x) * (@x - other.x) + (@y - other.y) * (@y - other.y)
}

pub const middle = Point { x: 0, y: 0 }

// Notches are numbered clockwise from the top.
pub type Notch = Int where 0 <= it < notch_count

pub table notch_point(notch: Notch) -> Point {
  0  => Point { x: 0, y: -676 }
  1  => Point { x: 260, y: -624 }
  2  => Point { x: 480, y: -476 }
  3  => Point { x: 624, y: -260 }
  4  => Point { x: 676, y: 0 }
  5  => Point { x: 624, y: 260 }
  6  => Point { x: 476, y: 480 }
  7  => Point { x: 260, y: 624 }
  8  => Point { x: 0, y: 676 }
  9  => Point { x: -260, y: 624 }
  10 => Point { x: -480, y: 476 }
  11 => Point { x: -624, y: 260 }
  12 => Point { x: -676, y: 0 }
  13 => Point { x: -624, y: -260 }
  14 => Point { x: -476, y: -480 }
  15 => Point { x: -260, y: -624 }
}

// Every notch is exactly on the rim, so a cut goes all the way across.
claim every notch: Notch {
  notch_point(notch).squared_distance(middle) == pancake_radius * pancake_radius
}

// A cut has only one spelling, whichever end the player picked first.
pub data Cut { from: Notch, to: Notch } where from < to

pub fn Cut.between(a: Notch, b: Notch) -> Cut {
  require a != b

  claim (result.from == a and result.to == b) or (result.from == b and result.to == a)

  Cut { from: min(a, b), to: max(a, b) }
}

pub fn Cut.squared_length(self) -> Int { notch_point(@from).squared_distance(notch_point(@to)) }

// Returns the point's distance from the cut times the cut's length. It's positive on the side whose
// rim runs clockwise from `from` to `to`, and negative on the other.
pub fn Cut.offset(self, point: Point) -> Int {
  start = notch_point(@from)
  end = notch_point(@to)
  (end.y - start.y) * (point.x - start.x) - (end.x - start.x) * (point.y - start.y)
}

// The offset agrees with the rim: it's zero at the cut's ends, and positive at just the notches
// between them.
claim every cut: Cut {
  every notch: Notch {
    (cut.offset(notch_point(notch)) == 0) == (notch == cut.from or notch == cut.to)
      and (cut.offset(notch_point(notch)) > 0) == (cut.from < notch < cut.to)
  }
}

// Returns whether the point is on the side whose rim runs clockwise from `from` to `to`.
pub fn Cut.cuts_off(self, point: Point) -> Bool { @offset(point) > 0 }

// Returns whether the cut crosses or grazes a topping with this center. Both sides of the
// comparison are squared, so that it needs no square root.
pub fn Cut.touches(self, center: Point) -> Bool {
  @offset(center) * @offset(center) <= topping_radius * topping_radius * @squared_length()
}

// A cut that doesn't touch a topping leaves every point of it strictly on the same side as its
// center.
pub proof fn untouched_topping_stays_whole(cut: Cut, center: Point, crumb: Point) {
  require not cut.touches(center)
  require crumb.squared_distance(center) <= topping_radius * topping_radius

  claim cut.offset(crumb) != 0 and cut.cuts_off(crumb) == cut.cuts_off(center)

  spec start = notch_point(cut.from)
  spec end = notch_point(cut.to)
  spec shift = cut.offset(crumb) - cut.offset(center)
  prove shift == (end.y - start.y) * (crumb.x - center.x) - (end.x - start.x) * (crumb.y - center.y)
  cauchy_schwarz(end.x - start.x, end.y - start.y, crumb.x - center.x, crumb.y - center.y)
  prove shift * shift <= cut.squared_length() * crumb.squared_distance(center)
  prove shift * shift <= topping_radius * topping_radius * cut.squared_length()
}

// How far along a cut some point is, from 0 at one notch to 1 at the other.
spec data Fraction { part: Int, whole: Int }

// The point that far along the cut is on the topping with this center. The point needn't be a whole
// number, so every length is multiplied by `whole`.
spec fn is_on_topping(cut: Cut, along: Fraction, center: Point) -> Bool {
  start = notch_point(cut.from)
  end = notch_point(cut.to)
  x = along.whole * (start.x - center.x) + along.part * (end.x - start.x)
  y = along.whole * (start.y - center.y) + along.part * (end.y - start.y)
  reach = along.whole * topping_radius
  along.whole > 0 and 0 <= along.part <= along.whole and x * x + y * y <= reach * reach
}

// Some point between the cut's two notches is on the topping, or on its edge.
pub spec fn goes_through(cut: Cut, center: Point) -> Bool {
  any along: Fraction { is_on_topping(cut, along, center) }
}

// For a topping that lies on the pancake, `touches` is neither wider nor narrower than the topping.
pub proof fn touching_is_exact(cut: Cut, center: Point) {
  require center.squared_distance(middle) <= (pancake_radius - topping_radius).pow(2)

  claim cut.touches(center) == goes_through(cut, center)

  if cut.touches(center) { nearest_point_is_on_topping(cut, center) }
  prove every along: Fraction {
    if is_on_topping(cut, along, center) { cut.touches(center) }
  } by {
    any_point_on_topping_touches(cut, along, center)
  }
}
