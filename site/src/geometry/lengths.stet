// The facts about lengths that the proofs of stitching rest on. None of this runs.

// Whether (dx, dy) is no longer than `reach`.
pub spec fn is_short(dx: Int, dy: Int, reach: Int) -> Bool {
  reach >= 0 and dx * dx + dy * dy <= reach * reach
}

// The triangle inequality, by way of Cauchy and Schwarz's.
pub proof fn sum_is_short(x: Int, y: Int, first: Int, u: Int, v: Int, second: Int) {
  require is_short(x, y, first) and is_short(u, v, second)
  claim is_short(x + u, y + v, first + second)

  (dot, cross) = (x * u + y * v, x * v - y * u)
  product_grows(x * x + y * y, u * u + v * v, first * first, second * second)
  prove dot * dot + cross * cross == (x * x + y * y) * (u * u + v * v)
  prove cross * cross >= 0
  prove dot * dot <= (first * second) * (first * second)
  roots_keep_order(dot, first * second)
}

proof fn roots_keep_order(a: Int, b: Int) {
  require b >= 0 and a * a <= b * b
  claim a <= b
}

proof fn scaling_keeps_short(x: Int, y: Int, reach: Int, times: Int) {
  require times >= 0
  claim if is_short(x, y, reach) { is_short(x * times, y * times, reach * times) }
  claim if times > 0 and is_short(x * times, y * times, reach * times) { is_short(x, y, reach) }

  if is_short(x, y, reach) {
    mul_monotonic(x * x + y * y, reach * reach, times * times)
  } else {
    mul_monotonic(reach * reach + 1, max(reach * reach + 1, x * x + y * y), times * times)
  }
}

// (x, y) is `part` out of `whole` of (dx, dy), to within a unit each way.
pub proof fn part_is_short(dx: Int, dy: Int, whole: Int, x: Int, y: Int, part: Int) {
  require is_short(dx, dy, whole) and part >= 0
  require (x * whole - dx * part).abs() < whole and (y * whole - dy * part).abs() < whole
  claim is_short(x, y, part + 2)

  (error_x, error_y) = (x * whole - dx * part, y * whole - dy * part)
  errors_are_short(error_x, error_y, whole)
  scaling_keeps_short(dx, dy, whole, part)
  sum_is_short(dx * part, dy * part, whole * part, error_x, error_y, 2 * whole)
  prove is_short(x * whole, y * whole, (part + 2) * whole)
  scaling_keeps_short(x, y, part + 2, whole)
}

proof fn errors_are_short(x: Int, y: Int, most: Int) {
  require x.abs() < most and y.abs() < most
  claim is_short(x, y, 2 * most)
}

// (x, y) is `part` out of `whole` of (dx, dy), rounded down.
pub proof fn rounding_stays_on_line(dx: Int, dy: Int, x: Int, y: Int, part: Int, whole: Int) {
  require 0 <= dx * part - x * whole < whole and 0 <= dy * part - y * whole < whole
  claim (x * dy - y * dx).abs() <= dx.abs() + dy.abs()

  (error_x, error_y) = (dx * part - x * whole, dy * part - y * whole)
  prove (x * dy - y * dx) * whole == error_y * dx - error_x * dy
  prove (error_y * dx).abs() <= dx.abs() * whole
  prove (error_x * dy).abs() <= dy.abs() * whole
  prove (x * dy - y * dx).abs() * whole <= (dx.abs() + dy.abs()) * whole
}
