import ./samples { upright }

test "a cut is the same from either end" {
  expect Cut.between(8, 0) == upright and Cut.between(0, 8) == upright
}

test "the smallest step across a cut changes the side" {
  expect upright.cuts_off(Point { x: 1, y: 600 })
  expect not upright.cuts_off(Point { x: -1, y: 600 })
}

test "a cut that grazes a topping touches it, and one a step further doesn't" {
  side = each(-1, 1)
  expect upright.touches(Point { x: side * 40, y: 100 })
  expect not upright.touches(Point { x: side * 41, y: 100 })
}

test "grazing a topping is exact on a slanted cut" {
  // This cut runs along (-5, 12), so the point (12, 5) is 13 away from it, and (40, 8) is 40 away.
  slanted = Cut { from: 1, to: 9 }
  expect slanted.touches(Point { x: 40, y: 8 })
  expect not slanted.touches(Point { x: 40, y: 9 })
}

// Measures from the center to the nearest point between the cut's two ends, in floating point.
fn measured_distance(cut: Cut, center: Point) -> F64 {
  (start, end) = (notch_point(cut.from), notch_point(cut.to))
  (along_x, along_y) = (F64(end.x - start.x), F64(end.y - start.y))
  (x, y) = (F64(center.x - start.x), F64(center.y - start.y))
  share = ((x * along_x + y * along_y) / (along_x * along_x + along_y * along_y)).clamp(0.0, 1.0)
  ((x - share * along_x).powi(2) + (y - share * along_y).powi(2)).sqrt()
}

test "every cut touches just the toppings that a ruler says it does" {
  for to in 1..notch_count {
    for from in 0..to {
      cut = Cut { from, to }
      for x in -630..630 by 23 {
        for y in -630..630 by 29 {
          center = Point { x, y }
          if center.squared_distance(middle) > (pancake_radius - topping_radius).pow(2) { continue }
          expect cut.touches(center) == (measured_distance(cut, center) < 40.000_000_001)
        }
      }
    }
  }
}
