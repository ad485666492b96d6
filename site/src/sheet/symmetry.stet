// Copies of lines, reflected or turned about a center.
import math { tau }
import vectors { vec2 }
import ../geometry/outline { Outline, moved, turned }
import ../geometry/vector { Vector }

pub table Symmetry | label: Str | turns: Int | is_mirrored: Bool {
  off              | "Off"      | 1          | false
  mirror           | "Mirror"   | 1          | true
  four             | "4-way"    | 2          | true
  six              | "6-way"    | 6          | false
  eight            | "8-way"    | 8          | false
}

pub fn Symmetry.copies(self, outline: Outline, center: Vector) -> List<Outline> {
  one = moved([outline], -center)
  moved(around(if @is_mirrored { with_reflections(one) } else { one }, @turns), center)
}

// The outlines, and a copy of each that's flipped from left to right.
pub fn with_reflections(outlines: [Outline]) -> List<Outline> {
  outlines + outlines.map(outline => outline.map(point => vec2(-point.x, point.y)))
}

pub fn around(outlines: [Outline], count: Int) -> List<Outline> {
  var copies = List<Outline>()
  for i in 0..count { copies.append(turned(outlines, tau * F64(i) / F64(count))) }
  copies
}

test "four ways is a reflection across and down" {
  copies = Symmetry.four.copies([vec2(13.0, 21.0)], vec2(10.0, 20.0))
  expect copies.map(it => (it[0].x.round(), it[0].y.round()))
    == [(13.0, 21.0), (7.0, 21.0), (7.0, 19.0), (13.0, 19.0)]
}
