// The algebra behind the claims on touching a topping. Here (a, b) is usually the step from a cut's
// start to its end, and (x, y) the step from its start to the topping's center.
part of geometry

spec fn square_sum(x: Int, y: Int) -> Int { x * x + y * y }

// The foot of the perpendicular from the center to the cut.
spec fn nearest_point(cut: Cut, center: Point) -> Fraction {
  start = notch_point(cut.from)
  end = notch_point(cut.to)
  Fraction {
    part: (end.x - start.x) * (center.x - start.x) + (end.y - start.y) * (center.y - start.y),
    whole: square_sum(end.x - start.x, end.y - start.y),
  }
}

proof fn nearest_point_is_on_topping(cut: Cut, center: Point) {
  require center.squared_distance(middle) <= (pancake_radius - topping_radius).pow(2)
  require cut.touches(center)

  claim is_on_topping(cut, nearest_point(cut, center), center)

  spec start = notch_point(cut.from)
  spec end = notch_point(cut.to)
  spec a = end.x - start.x
  spec b = end.y - start.y
  spec part = nearest_point(cut, center).part
  spec whole = nearest_point(cut, center).whole
  prove whole > 0
  foot_is_near(a, b, center.x - start.x, center.y - start.y, cut.offset(center), part, whole)

  // The foot is on the topping, so it's on the pancake, and so it's between the notches.
  spec x = whole * (start.x - center.x) + part * a
  spec y = whole * (start.y - center.y) + part * b
  scaled_length(center.x, center.y, pancake_radius - topping_radius, whole)
  triangle_inequality(
    whole * center.x,
    whole * center.y,
    whole * (pancake_radius - topping_radius),
    x,
    y,
    whole * topping_radius,
  )
  inside_rim_is_between(start.x, start.y, a, b, part, whole)
}

proof fn any_point_on_topping_touches(cut: Cut, along: Fraction, center: Point) {
  require is_on_topping(cut, along, center)

  claim cut.touches(center)

  spec start = notch_point(cut.from)
  spec end = notch_point(cut.to)
  line_is_near(
    end.x - start.x,
    end.y - start.y,
    center.x - start.x,
    center.y - start.y,
    along.part,
    along.whole,
  )
}

proof fn foot_is_near(a: Int, b: Int, x: Int, y: Int, offset: Int, part: Int, whole: Int) {
  require offset == b * x - a * y and part == a * x + b * y and whole == square_sum(a, b)
  require offset * offset <= topping_radius * topping_radius * whole

  claim square_sum(part * a - whole * x, part * b - whole * y)
    <= (whole * topping_radius) * (whole * topping_radius)

  prove square_sum(part * a - whole * x, part * b - whole * y) == offset * offset * whole
}

proof fn line_is_near(a: Int, b: Int, x: Int, y: Int, part: Int, whole: Int) {
  require whole > 0
  require square_sum(part * a - whole * x, part * b - whole * y)
    <= (whole * topping_radius) * (whole * topping_radius)

  claim (b * x - a * y) * (b * x - a * y) <= topping_radius * topping_radius * square_sum(a, b)

  spec gap = square_sum(part * a - whole * x, part * b - whole * y)
  cauchy_schwarz(a, b, part * a - whole * x, part * b - whole * y)
  mul_monotonic(gap, (whole * topping_radius) * (whole * topping_radius), square_sum(a, b))
}

// (x, y) and (x + a, y + b) are on the rim, and a point on the line through them is inside it.
proof fn inside_rim_is_between(x: Int, y: Int, a: Int, b: Int, part: Int, whole: Int) {
  require square_sum(x, y) == pancake_radius * pancake_radius
  require square_sum(x + a, y + b) == pancake_radius * pancake_radius
  require whole > 0 and whole == square_sum(a, b)
  require square_sum(whole * x + part * a, whole * y + part * b)
    <= (whole * pancake_radius) * (whole * pancake_radius)

  claim 0 <= part <= whole

  prove 2 * (a * x + b * y) == -whole
  prove square_sum(whole * x + part * a, whole * y + part * b)
    == whole * whole * square_sum(x, y)
      + whole * part * (2 * (a * x + b * y))
      + part * part * square_sum(a, b)
}

proof fn triangle_inequality(a: Int, b: Int, first: Int, x: Int, y: Int, second: Int) {
  require first >= 0 and square_sum(a, b) <= first * first
  require second >= 0 and square_sum(x, y) <= second * second

  claim square_sum(a + x, b + y) <= (first + second) * (first + second)

  cauchy_schwarz(-b, a, x, y)
  product_grows(square_sum(a, b), square_sum(x, y), first * first, second * second)
  square_root_grows(a * x + b * y, first * second)
}

proof fn scaled_length(x: Int, y: Int, length: Int, factor: Int) {
  require square_sum(x, y) <= length * length

  claim square_sum(factor * x, factor * y) <= (factor * length) * (factor * length)
}

proof fn square_root_grows(a: Int, b: Int) {
  require b >= 0 and a * a <= b * b

  claim a <= b
}

proof fn cauchy_schwarz(a: Int, b: Int, x: Int, y: Int) {
  claim (b * x - a * y) * (b * x - a * y) <= (a * a + b * b) * (x * x + y * y)
}
