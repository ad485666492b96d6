import ./vector { Vector }

// The part of a straight line that's in the box from the origin to `size`, by Liang and
// Barsky's method.
pub fn clipped(from: Vector, to: Vector, size: Vector) -> (Vector, Vector)? {
  var enters = 0.0, leaves = 1.0
  for axis in 0..2 {
    (start, edge) = (from.component(axis), size.component(axis))
    change = to.component(axis) - start
    if change == 0.0 {
      if start < 0.0 or start > edge { return none }
    } else {
      enters = max(enters, min(-start / change, (edge - start) / change))
      leaves = min(leaves, max(-start / change, (edge - start) / change))
    }
  }

  if not (enters <= leaves) { return none }
  (from.mix(to, enters), if leaves == 1.0 { to } else { from.mix(to, leaves) })
}
