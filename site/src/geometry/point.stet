// Points and lengths are whole ten-thousandths of an inch. That keeps the rules exact, and any such
// number can be written out in inches or in millimeters without rounding.
import json { Json }
import ./lengths { is_short }

pub const inch = 10_000

// The longest quilting frames are 14 feet, so this leaves room to spare.
pub const farthest = 200 * inch

pub type Coordinate = Int where 0 <= it <= farthest

// y points down, as it does on a screen.
pub data Point { x: Coordinate, y: Coordinate }
pub Point is Json

pub fn Point.moved(self, rightward: Int) -> Point { Point { x: @x + rightward, y: @y } }

pub spec fn is_within(a: Point, b: Point, reach: Int) -> Bool {
  is_short(b.x - a.x, b.y - a.y, reach)
}

// Whether `point` is on the line from `a` to `b`, apart from being rounded to whole units.
pub spec fn is_on_line(point: Point, a: Point, b: Point) -> Bool {
  (dx, dy) = (b.x - a.x, b.y - a.y)
  min(a.x, b.x) <= point.x <= max(a.x, b.x)
    and min(a.y, b.y) <= point.y <= max(a.y, b.y)
    and ((point.x - a.x) * dy - (point.y - a.y) * dx).abs() <= dx.abs() + dy.abs()
}

// The distance is rounded up, so that nothing is ever longer than it's said to be.
pub fn distance(a: Point, b: Point) -> Size {
  claim never panics
  claim is_within(a, b, result) and not is_within(a, b, result - 1)

  (dx, dy) = (b.x - a.x, b.y - a.y)
  square = dx * dx + dy * dy
  root = square.isqrt()
  if root * root == square { root } else { root + 1 }
}

// Whether `point` is `part` out of `whole` of the way from `a` to `b`, rounded down.
pub spec fn is_part_way(point: Point, a: Point, b: Point, part: Int, whole: Int) -> Bool {
  0 <= (b.x - a.x) * part - (point.x - a.x) * whole < whole
    and 0 <= (b.y - a.y) * part - (point.y - a.y) * whole < whole
}

pub fn between(a: Point, b: Point, part: Int, whole: Int) -> Point {
  require 0 <= part <= whole and whole > 0
  claim is_part_way(result, a, b, part, whole)
  claim is_on_line(result, a, b)

  (dx, dy) = (b.x - a.x, b.y - a.y)
  (x, y) = ((dx * part).floor_div(whole), (dy * part).floor_div(whole))
  proof lengths.rounding_stays_on_line(dx, dy, x, y, part, whole)
  Point { x: a.x + x, y: a.y + y }
}

pub proof fn triangle_inequality(a: Point, b: Point, c: Point, first: Int, second: Int) {
  require is_within(a, b, first) and is_within(b, c, second)
  claim is_within(a, c, first + second)

  lengths.sum_is_short(b.x - a.x, b.y - a.y, first, c.x - b.x, c.y - b.y, second)
}

// Two points on a line are as close as their places on it say, with two units for rounding.
pub proof fn close_along_line(
  a: Point,
  b: Point,
  whole: Int,
  p: Point,
  from: Int,
  q: Point,
  to: Int,
) {
  require is_within(a, b, whole) and from <= to
  require is_part_way(p, a, b, from, whole) and is_part_way(q, a, b, to, whole)
  claim is_within(p, q, to - from + 2)

  lengths.part_is_short(b.x - a.x, b.y - a.y, whole, q.x - p.x, q.y - p.y, to - from)
}

expect distance(Point { x: 1, y: 1 }, Point { x: 4, y: 5 }) == 5
expect distance(Point { x: 1, y: 1 }, Point { x: 2, y: 2 }) == 2
expect between(Point { x: 10, y: 0 }, Point { x: 0, y: 20 }, 1, 5) == Point { x: 8, y: 4 }
