// Points and strokes written briefly, and how far apart they are.
import ../geometry/point { Coordinate, Point }
import ../geometry/segment { segments_of }
import ../geometry/stroke { Stroke }

pub fn at(x: Coordinate, y: Coordinate) -> Point { Point { x, y } }

pub fn line(points: [(Int, Int)]) -> Stroke { Stroke { points: points.map(((x, y)) => at(x, y)) } }

// The tests measure in floats, so that they share nothing with the code that they check.
pub fn apart(a: Point, b: Point) -> F64 { F64(a.x - b.x).hypot(F64(a.y - b.y)) }

// How far any of the first strokes gets from all of the second.
pub fn furthest_stray(strokes: [Stroke], from: [Stroke]) -> F64 {
  others = from.flat_map(segments_of)
  var furthest = 0.0
  for piece in strokes.flat_map(segments_of).flat_map(segment => segment.pieces(300.0)) {
    nearest = others.map(other => other.distance_to(piece.at(0.5))).min() else F64.infinity()
    furthest = max(furthest, nearest)
  }

  furthest
}
