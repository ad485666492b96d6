import ./point { Coordinate, Point }
import ./stroke { Stroke }

pub fn at(x: Coordinate, y: Coordinate) -> Point { Point { x, y } }

pub fn line(points: [(Int, Int)]) -> Stroke { Stroke { points: points.map(((x, y)) => at(x, y)) } }

// The tests measure in floats, so that they share nothing with the code that they check.
pub fn apart(a: Point, b: Point) -> F64 { F64(a.x - b.x).hypot(F64(a.y - b.y)) }
