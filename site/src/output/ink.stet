// Keeps track of the paper that's printed on, so that nothing need be printed over anything else.
import ../geometry/lengths { product_is_within }
import ../geometry/point { Coordinate, Point, farthest, inch }

type OnPaper = Int where -farthest <= it <= 2 * farthest

// A place on the paper. Unlike a Point, it may be outside the working area.
pub data Spot { x: OnPaper, y: OnPaper }

pub fn Spot.of(point: Point) -> Spot { Spot { x: point.x, y: point.y } }

// All that a rectangle covers as its middle goes from one spot to another. So it can stand for a
// line of some thickness, or for a piece of text.
pub data Blot { from: Spot, to: Spot, half_width: Coordinate, half_height: Coordinate }

pub fn box(middle: Spot, half_width: Coordinate, half_height: Coordinate) -> Blot {
  Blot { from: middle, to: middle, half_width, half_height }
}

pub fn line(from: Spot, to: Spot, half_pen: Coordinate) -> Blot {
  Blot { from, to, half_width: half_pen, half_height: half_pen }
}

pub spec fn Blot.surrounds(self, other: Blot) -> Bool {
  (@from, @to) == (other.from, other.to)
    and @half_width >= other.half_width
    and @half_height >= other.half_height
}

pub fn Blot.spread(self, extra: Coordinate) -> Blot {
  Blot { ..self, half_width: @half_width + extra, half_height: @half_height + extra }
}

pub fn Blot.left(self) -> Int { min(@from.x, @to.x) - @half_width }
pub fn Blot.right(self) -> Int { max(@from.x, @to.x) + @half_width }
pub fn Blot.top(self) -> Int { min(@from.y, @to.y) - @half_height }
pub fn Blot.bottom(self) -> Int { max(@from.y, @to.y) + @half_height }

// The rectangle's middle stops at this many places, which are less than a unit apart.
const stops = 5 * farthest

spec fn covers(blot: Blot, stop: Int, spot: Spot) -> Bool {
  (from, to) = (blot.from, blot.to)
  0 <= stop <= stops
    and ((spot.x - from.x) * stops - (to.x - from.x) * stop).abs() <= blot.half_width * stops
    and ((spot.y - from.y) * stops - (to.y - from.y) * stop).abs() <= blot.half_height * stops
}

// Whether no spot has the ink of both.
pub spec fn are_apart(a: Blot, b: Blot) -> Bool {
  every spot: Spot, first: Int, second: Int {
    not (covers(a, first, spot) and covers(b, second, spot))
  }
}

pub fn Blot.is_clear_of(self, other: Blot) -> Bool {
  claim if result { are_apart(self, other) }

  prove every spot: Spot, first: Int, second: Int {
    if covers(self, first, spot) and covers(other, second, spot) {
      @bounds_meet(other) and not @passes_by(other) and not other.passes_by(self)
    }
  } by {
    is_in_bounds(self, first, spot)

    // The spot is within the bounds of both, so those meet.
    is_in_bounds(other, second, spot)
    cannot_pass_by(self, first, other, second, spot)
    cannot_pass_by(other, second, self, first, spot)
  }

  not @bounds_meet(other) or @passes_by(other) or other.passes_by(self)
}

fn Blot.bounds_meet(self, other: Blot) -> Bool {
  max(@left(), other.left()) <= min(@right(), other.right())
    and max(@top(), other.top()) <= min(@bottom(), other.bottom())
}

// Whether the other is all on one side of this one's line.
fn Blot.passes_by(self, other: Blot) -> Bool {
  (dx, dy) = (@to.x - @from.x, @to.y - @from.y)
  reach =
    (@half_width + other.half_width) * dy.abs() + (@half_height + other.half_height) * dx.abs()
  start = (other.from.x - @from.x) * dy - (other.from.y - @from.y) * dx
  end = (other.to.x - @from.x) * dy - (other.to.y - @from.y) * dx
  min(start, end) > reach or max(start, end) < -reach
}

proof fn is_in_bounds(blot: Blot, stop: Int, spot: Spot) {
  claim if covers(blot, stop, spot) {
    blot.left() <= spot.x <= blot.right() and blot.top() <= spot.y <= blot.bottom()
  }
}

// Where they share a spot, their middles are (x, y) apart, which is within their joint reach.
proof fn cannot_pass_by(a: Blot, first: Int, b: Blot, second: Int, spot: Spot) {
  claim if covers(a, first, spot) and covers(b, second, spot) { not a.passes_by(b) }

  if not (covers(a, first, spot) and covers(b, second, spot)) { return }
  (dx, dy) = (a.to.x - a.from.x, a.to.y - a.from.y)
  x = (b.from.x - a.from.x) * stops + (b.to.x - b.from.x) * second - dx * first
  y = (b.from.y - a.from.y) * stops + (b.to.y - b.from.y) * second - dy * first
  start = (b.from.x - a.from.x) * dy - (b.from.y - a.from.y) * dx
  end = (b.to.x - a.from.x) * dy - (b.to.y - a.from.y) * dx

  // Measured across a's line, that's a mix of how far b's two ends are from the line.
  prove x * dy - y * dx == start * (stops - second) + end * second
  product_is_within(x, (a.half_width + b.half_width) * stops, dy)
  product_is_within(y, (a.half_height + b.half_height) * stops, dx)
  mix_is_between(start, end, second)
}

proof fn mix_is_between(a: Int, b: Int, stop: Int) {
  require 0 <= stop <= stops
  claim min(a, b) * stops <= a * (stops - stop) + b * stop <= max(a, b) * stops
}

const square_size = inch / 2

// A column and a row.
type Square = (Int, Int)

fn square_of(coordinate: Int) -> Int { coordinate.floor_div(square_size) }

spec fn may_touch(blot: Blot, square: Square) -> Bool {
  square_of(blot.left()) <= square.0 <= square_of(blot.right())
    and square_of(blot.top()) <= square.1 <= square_of(blot.bottom())
}

fn squares_under(blot: Blot) -> List<Square> {
  claim every square: Square {
    if may_touch(blot, square) { result.has(square) }
  }

  var squares = List<Square>()
  for row in square_of(blot.top())..square_of(blot.bottom()) + 1 {
    invariant every square: Square {
      if may_touch(blot, square) and square.1 < row { squares.has(square) }
    }

    for column in square_of(blot.left())..square_of(blot.right()) + 1 {
      invariant every square: Square {
        if may_touch(blot, square) and (square.1, square.0) < (row, column) { squares.has(square) }
      }

      squares.push((column, row))
    }
  }

  squares
}

spec fn is_filed(squares: Map<Square, List<Blot>>, square: Square, blot: Blot) -> Bool {
  squares.get(square) is some(filed) and filed.has(blot)
}

// The blots so far. Each is filed under the squares that it may touch, so it's quick to find.
pub type Ink { pub readonly blots: List<Blot> = [], squares: Map<Square, List<Blot>> = Map() }
  claim every blot in @blots {
    every square: Square {
      if may_touch(blot, square) { is_filed(@squares, square, blot) }
    }
  }

pub fn Ink.new() -> Ink { Ink {} }

pub fn Ink.add(edit self, blot: Blot) {
  claim @blots == old @blots + [blot]

  under = squares_under(blot)
  for i, square in under {
    invariant every done in under[..i] { is_filed(@squares, done, blot) }
    invariant every other: Blot, at: Square {
      if is_filed(old @squares, at, other) { is_filed(@squares, at, other) }
    }

    @squares.get_or_insert(square, []).push(blot)
  }

  @blots.push(blot)
}

pub fn Ink.has_room_for(self, blot: Blot) -> Bool {
  claim if result {
    every other in @blots { are_apart(blot, other) }
  }

  prove every other in @blots {
    are_apart(blot, other)
      or any square: Square { may_touch(blot, square) and may_touch(other, square) }
  } by {
    share_a_square(blot, other)
  }

  squares_under(blot).all(square => {
    filed = @squares.get(square) else return true
    filed.all(other => blot.is_clear_of(other))
  })
}

proof fn share_a_square(a: Blot, b: Blot) {
  claim are_apart(a, b) or any square: Square { may_touch(a, square) and may_touch(b, square) }

  corner = (square_of(max(a.left(), b.left())), square_of(max(a.top(), b.top())))
  prove a.is_clear_of(b) or (may_touch(a, corner) and may_touch(b, corner))
}

test "a box has room beside a slanting line, but not on it" {
  var ink = Ink()
  ink.add(line(Spot { x: -5000, y: -5000 }, Spot { x: 5000, y: 5000 }, 100))
  expect ink.has_room_for(box(Spot { x: 0, y: 1001 }, 500, 300))
  expect not ink.has_room_for(box(Spot { x: 0, y: 1000 }, 500, 300))
  expect ink.has_room_for(box(Spot { x: -5601, y: -5000 }, 500, 300))
  expect not ink.has_room_for(box(Spot { x: -5600, y: -5000 }, 500, 300))
}

test "a line has room beside another, but not across it" {
  var ink = Ink()
  ink.add(line(Spot { x: 0, y: 0 }, Spot { x: 9000, y: 9000 }, 50))
  expect ink.has_room_for(line(Spot { x: 300, y: 0 }, Spot { x: 9000, y: 0 }, 50))
  expect not ink.has_room_for(line(Spot { x: 0, y: 9000 }, Spot { x: 9000, y: 0 }, 50))
}
