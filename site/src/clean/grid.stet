// Files segments by the squares that they pass through, so that those near a place are quick to
// find.
import ../geometry/point { Point }
import ../geometry/segment { Segment }

const square_size = 1500

// This is more squares than fit across the largest area.
const squares_to_a_row = 2048

pub type Grid { pub readonly segments: List<Segment> = [], squares: Map<Int, List<Size>> = Map() }

pub fn Grid.new(segments: [Segment]) -> Grid {
  var grid = Grid {}
  for segment in segments { grid.add(segment) }
  grid
}

pub fn Grid.add(edit self, segment: Segment) {
  number = @segments.size
  for square in squares_along(segment, 0) {
    edit filed = @squares.get_or_insert(square, [])
    if filed.last() != number { filed.push(number) }
  }

  @segments.push(segment)
}

// The numbers of all the segments within `reach` of a point, and of some that are further off. A
// number may come more than once.
pub fn Grid.near(self, point: Point, reach: Int) -> List<Size> {
  @filed_in(squares_around(point, point, reach))
}

// The same for a segment.
pub fn Grid.along(self, segment: Segment, reach: Int) -> List<Size> {
  @filed_in(squares_along(segment, reach))
}

// How many pairs of segments share a square, which is about how long cleaning them will take.
pub fn Grid.crowding(self) -> Int {
  var pairs = 0
  for _, filed in @squares { pairs += filed.size * filed.size / 2 }
  pairs
}

fn Grid.filed_in(self, squares: [Int]) -> List<Size> {
  var found = List<Size>()
  for square in squares {
    if @squares.get(square) is some(filed) { found.extend(filed) }
  }

  found
}

// The extra unit allows for the rounding of each piece's ends.
fn squares_along(segment: Segment, reach: Int) -> List<Int> {
  segment.pieces(F64(square_size))
    .flat_map(piece => squares_around(piece.from, piece.to, reach + 1))
}

fn squares_around(a: Point, b: Point, reach: Int) -> List<Int> {
  var squares = List<Int>()
  for row in square_of(min(a.y, b.y) - reach)..=square_of(max(a.y, b.y) + reach) {
    for column in square_of(min(a.x, b.x) - reach)..=square_of(max(a.x, b.x) + reach) {
      squares.push(row * squares_to_a_row + column)
    }
  }

  squares
}

fn square_of(coordinate: Int) -> Int { max(coordinate, 0) / square_size }

test "a search finds every segment that's in reach" (ends: [(u16, u16, u16, u16)], x: u16, y: u16) {
  grid = Grid(ends.map(((a, b, c, d)) => Segment {
    from: Point { x: a, y: b },
    to: Point { x: c, y: d },
  }))

  found = grid.near(Point { x, y }, 2000)
  for number, segment in grid.segments {
    if segment.distance_to(Point { x, y }) <= 2000.0 { expect found.has(number) }
  }
}
