// Floats, for the geometry that only proposes things. The rules work in whole Points.
import vectors { Vec2, vec2 }
import ./point { Point, farthest }

pub type Vector = Vec2<F64>

pub fn of(point: Point) -> Vector { vec2(F64(point.x), F64(point.y)) }

pub fn nearest_point(place: Vector) -> Point {
  Point {
    x: place.x.round().to_int_clamped(0, farthest),
    y: place.y.round().to_int_clamped(0, farthest),
  }
}

pub fn apart(a: Point, b: Point) -> F64 { (of(b) - of(a)).length() }

// A vector of length 1 from one point toward another, or of 0 if they're the same.
pub fn heading(from: Point, to: Point) -> Vector { (of(to) - of(from)).normalize_or_zero() }
