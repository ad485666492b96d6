import ./point { Point }
import ./stroke { Stroke }
import ./vector { Vector, apart, heading, nearest_point }

// One straight part of a stroke.
pub data Segment { from: Point, to: Point }

pub fn segments_of(stroke: Stroke) -> List<Segment> {
  points = stroke.points
  List.filled_by(points.size - 1, i => Segment { from: points[i], to: points[i + 1] })
}

pub fn Segment.length(self) -> F64 { apart(@from, @to) }
pub fn Segment.direction(self) -> Vector { heading(@from, @to) }

pub fn Segment.at(self, fraction: F64) -> Point {
  nearest_point(vector.of(@from).mix(vector.of(@to), fraction))
}

// The point of the segment that's nearest to `point`.
pub fn Segment.nearest_to(self, point: Point) -> Point {
  along = vector.of(@to) - vector.of(@from)
  if @from == @to { return @from }
  fraction = (vector.of(point) - vector.of(@from)).dot(along) / along.length_squared()
  @at(fraction.clamp(0.0, 1.0))
}

pub fn Segment.distance_to(self, point: Point) -> F64 { apart(@nearest_to(point), point) }

// Where each passes through the other. Segments that only touch, or that overlap, don't cross.
pub fn Segment.crossing(self, other: Segment) -> Point? {
  (before, after) = (other.side_of(@from), other.side_of(@to))
  if before * after >= 0.0 or @side_of(other.from) * @side_of(other.to) >= 0.0 { return none }
  @at(before / (before - after))
}

fn Segment.side_of(self, point: Point) -> F64 {
  (vector.of(@to) - vector.of(@from)).cross(vector.of(point) - vector.of(@from))
}

// Cuts the segment into equal pieces that are no longer than about `most`.
pub fn Segment.pieces(self, most: F64) -> List<Segment> {
  count = (@length() / most).ceil().to_int_clamped(1)
  List.filled_by(count, i => Segment {
    from: @at(F64(i) / F64(count)),
    to: @at(F64(i + 1) / F64(count)),
  })
}
