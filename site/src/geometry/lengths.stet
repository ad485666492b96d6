// The facts about lengths that the proofs of stitching rest on. None of this runs.

// Whether (dx, dy) is no longer than `reach`.
pub spec fn is_short(dx: Int, dy: Int, reach: Int) -> Bool {
  reach >= 0 and dx * dx + dy * dy <= reach * reach
}

// The triangle inequality, by way of Cauchy and Schwarz's.
pub proof fn sum_is_short(x: Int, y: Int, first: Int, u: Int, v: Int, second: Int) {
  require is_short(x, y, first) and is_short(u, v, second)
  claim is_short(x + u, y + v, first + second)

  (dot, cross) = (x * u + y * v, x * v - y * u)
  product_grows(x * x + y * y, u * u + v * v, first * first, second * second)

  // Lagrange's identity shows that the dot product is at most the product of the lengths.
  prove dot * dot + cross * cross == (x * x + y * y) * (u * u + v * v)
  prove cross * cross >= 0
  roots_keep_order(dot, first * second)
}

proof fn roots_keep_order(a: Int, b: Int) {
  require b >= 0 and a * a <= b * b
  claim a <= b
}

// (x, y) is `part` out of `whole` of (dx, dy), to within a unit each way.
pub proof fn part_is_short(dx: Int, dy: Int, whole: Int, x: Int, y: Int, part: Int) {
  require is_short(dx, dy, whole) and part >= 0
  require (x * whole - dx * part).abs() < whole and (y * whole - dy * part).abs() < whole
  claim is_short(x, y, part + 2)

  (error_x, error_y) = (x * whole - dx * part, y * whole - dy * part)
  errors_are_short(error_x, error_y, whole)
  sum_is_short(dx * part, dy * part, whole * part, error_x, error_y, 2 * whole)
}

proof fn errors_are_short(x: Int, y: Int, most: Int) {
  require x.abs() < most and y.abs() < most
  claim is_short(x, y, 2 * most)
}

// (x, y) is `part` out of `whole` of (dx, dy), rounded down.
pub proof fn rounding_stays_on_line(dx: Int, dy: Int, x: Int, y: Int, part: Int, whole: Int) {
  require 0 <= dx * part - x * whole < whole and 0 <= dy * part - y * whole < whole
  claim (x * dy - y * dx).abs() <= dx.abs() + dy.abs()
}

pub proof fn product_is_within(a: Int, most: Int, b: Int) {
  require a.abs() <= most
  claim (a * b).abs() <= most * b.abs()
}
