// Lines that haven't been put on the sheet yet, so they may be any size and anywhere.
import math { tau }
import vectors { vec2 }
import ./vector { Vector }

pub type Outline = List<Vector>

// A curve is kept as straight parts, and the true one is no more than `bulge` from them.
pub data Figure { outlines: List<Outline> = [], bulge: F64 = 0.0 }

// A straight part is never more than three degrees of an arc.
const arc_step = tau / 120.0

// Part of an ellipse about the origin, with both its ends. Angles go clockwise, from the right.
pub fn arc(radii: Vector, from: F64, sweep: F64) -> Outline {
  count = (sweep.abs() / arc_step).ceil().to_int_clamped(1, 120)
  List.filled_by(count + 1, i => turn_of(from + sweep * F64(i) / F64(count)).times(radii))
}

pub fn bulge_of_arc(radii: Vector, sweep: F64) -> F64 {
  max(radii.x, radii.y) * (1.0 - (min(sweep.abs(), arc_step) / 2.0).cos())
}

pub fn ellipse(center: Vector, radii: Vector) -> Outline {
  arc(radii, 0.0, tau).map(point => point + center)
}

// What to `rotate` a vector by to turn it through this angle.
pub fn turn_of(angle: F64) -> Vector { vec2(angle.cos(), angle.sin()) }

pub fn moved(outlines: [Outline], step: Vector) -> List<Outline> {
  outlines.map(outline => outline.map(point => point + step))
}

pub fn turned(outlines: [Outline], angle: F64) -> List<Outline> {
  outlines.map(outline => outline.map(point => point.rotate(turn_of(angle))))
}

// Leaves out each step that's no longer than `hair`. It's none if that leaves only a dot.
pub fn without_pauses(outline: Outline, hair: F64) -> Outline? {
  var kept: Outline = []
  for point in outline {
    is_pause = kept.last() is some(last) and (point - last).length() <= hair
    if not is_pause { kept.push(point) }
  }

  if kept.size < 2 { none } else { kept }
}

// Rounds off the tremor of a hand or the steps of pixels, and leaves the ends where they are.
pub fn smoothed(outline: [Vector]) -> Outline {
  var smooth: Outline = copy outline
  for i in 1..outline.size - 1 {
    smooth[i] = (outline[i - 1] + outline[i] * 2.0 + outline[i + 1]) / 4.0
  }

  smooth
}

test "an ellipse is closed, and smoothing keeps a line's ends" {
  ring = ellipse(vec2(10.0, 0.0), vec2(2.0, 1.0))
  expect (ring[0] - vec2(12.0, 0.0)).length() < 0.001
    and (ring[30] - vec2(10.0, 1.0)).length() < 0.001
  expect (ring[ring.size - 1] - ring[0]).length() < 0.001
  expect smoothed([vec2(0.0, 0.0), vec2(1.0, 4.0), vec2(2.0, 0.0)])
    == [vec2(0.0, 0.0), vec2(1.0, 2.0), vec2(2.0, 0.0)]
}
