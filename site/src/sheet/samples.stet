// Drawings to start from. Two are made untidy on purpose, so that there's something to clean.
import math { pi, tau }
import random
import vectors { vec2 }
import ../geometry/outline { Outline, arc, ellipse, moved, turn_of, turned }
import ../geometry/vector { Vector }
import ../svg/path_data { read_path }
import ./sketch { Sketch, centered_on_sheet, strokes_of }
import ./symmetry { around, with_reflections }

pub table Sample | label: Str {
  dahlia         | "Dahlia"
  wreath         | "Feather wreath"
  clamshells     | "Clamshells"
  orange_peel    | "Orange peel"
  fern           | "Fern"
  night_sky      | "Night sky"
}

pub fn Sample.sketch(self) -> Sketch {
  outlines = match self {
    :dahlia => untidy(centered_on_sheet(dahlia()))
    :wreath => untidy(centered_on_sheet(wreath()))
    :clamshells => centered_on_sheet(clamshells())
    :orange_peel => centered_on_sheet(orange_peel())
    :fern => centered_on_sheet(fern())
    :night_sky => centered_on_sheet(night_sky())
  }

  Sketch.blank().adding(strokes_of(outlines)) else panic("a sample fits on the sheet")
}

// Each stroke is a little out of place and stops short, and some are gone over again.
fn untidy(outlines: [Outline]) -> List<Outline> {
  var dice = random.new(7), strokes = List<Outline>()
  for outline in outlines {
    slip = turn_of(dice.float() * tau) * 120.0
    strokes.push(shortened(outline, F64(dice.below(2)) * 600.0).map(point => point + slip))
    if dice.below(7) == 0 {
      strokes.push(outline[2..outline.size - 3].map(it => it - slip * 2.5))
    }
  }

  strokes
}

fn shortened(outline: Outline, length: F64) -> Outline {
  (rest, end) = (outline[..outline.size - 1], outline[outline.size - 1])
  back = rest[rest.size - 1] - end
  rest + [end + back * min(length / back.length(), 1.0)]
}

fn circle(center: Vector, radius: F64) -> Outline { ellipse(center, vec2(radius, radius)) }

fn polar(radius: F64, angle: F64) -> Vector { vec2(0.0, -radius).rotate(turn_of(angle)) }

fn curve(from: Vector, first: Vector, second: Vector, to: Vector) -> Outline {
  read_path("M{from.x} {from.y}C{first.x} {first.y} {second.x} {second.y} {to.x} {to.y}")[0]
}

// Each ring's petals grow from the shoulders of the ring inside it.
fn dahlia() -> List<Outline> {
  half_step = tau / 16.0
  var lines: List<Outline> = [circle(Vector.zero(), 6.0)], base = polar(6.0, half_step)
  lines.append(read_path("M0 6C-6 3-4-4 1-3.2S3 3.5-.5 2"))
  for ring, reach in [19.0, 29.0, 39.0] {
    rise = reach + base.y
    side = curve(
      base,
      base + vec2(rise * 0.2, -rise * 0.4),
      vec2(2.5, rise * 0.2 - reach),
      polar(reach, 0.0),
    )
    vein: Outline = List.filled_by(30, i => polar(reach - F64(i) * rise / 60.0, 0.0))
    petal = with_reflections([side]) + if ring > 0 { [vein] } else { [] }
    lines.append(around(turned(petal, half_step * F64(ring)), 8))
    base = side[19].rotate(turn_of(-half_step)).times(vec2(-1.0, 1.0))
  }

  leaf = read_path("M0 0C3-8 14-9 24 0M24 0C14 9 3 8 0 0M0 0Q9-1 17 0")
  sprig = moved(turned(leaf, -0.62), vec2(38.0, -24.0))
    + read_path("M26.8-11.1Q35-14 38-24M39 0C46 0 56-3 56-11S44-18 44-11 51-7 51-11")
  lines + with_reflections(sprig + sprig.map(line => line.map(it => vec2(it.x, -it.y))))
}

// Each plume starts on the spine, and curls back to rest on the plume before it.
fn plumes(count: Int, spine: F64, reach: F64) -> List<Outline> {
  step = tau / F64(count)
  shape =
    read_path("M0 0C.9 .12 1.9 .3 2.3 .62C2.55 .85 2.3 1.08 1.85 1.06C1.6 1.05 1.4 .97 1.38 .85")[0]
  around([shape.map(point => polar(spine + point.y * reach, point.x * step))], count)
}

fn wreath() -> List<Outline> {
  [circle(Vector.zero(), 26.0)] + plumes(20, 26.0, 15.0) + plumes(13, 26.0, -13.0)
}

fn clamshells() -> List<Outline> {
  var shells = List<Outline>()
  for row in 0..7 {
    for column in 0..5 - row % 2 {
      center = vec2(F64(2 * column + row % 2), F64(row))
      shells.append(moved([arc(vec2(1.0, 1.0), pi, pi)], center))
    }
  }

  shells
}

fn orange_peel() -> List<Outline> {
  petals = around(read_path("M0 0A1 1 0 0 1 1 1A1 1 0 0 1 0 0"), 4)
  var peels = List<Outline>()
  for row in 0..3 {
    for column in 0..4 {
      peels.append(moved(petals, vec2(F64(column), F64(row)) * 2.0))
    }
  }

  peels
}

fn fern() -> List<Outline> {
  stem = curve(vec2(0.0, 70.0), vec2(25.0, 30.0), vec2(60.0, 12.0), vec2(100.0, 14.0))
  leaf = read_path("M0 0L.14 0C.3-.19 .7-.15 1 0C.7 .15 .3 .19 .14 0L.72 0")
  var lines: List<Outline> = [stem]
  for i in 5..stem.size by 3 {
    along = (stem[i] - stem[i - 1]).normalize_or_zero() * (36.0 - F64(i) * 0.75)
    for angle in if i == stem.size - 1 { [-1.0, 0.0, 1.0][..] } else { [-1.0, 1.0] } {
      shoot = along.rotate(turn_of(angle))
      lines.append(leaf.map(line => line.map(point => stem[i] + point.rotate(shoot))))
    }
  }

  lines
}

fn star(center: Vector, radius: F64, tilt: F64) -> Outline {
  List.filled_by(6, i => center + polar(radius, tilt + F64(i) * tau * 0.4))
}

// These shapes don't touch, so there have to be jumps between them.
fn night_sky() -> List<Outline> {
  moon = read_path("M38 8A24 24 0 1 0 52 46A20 20 0 0 1 38 8")
  hills = read_path("M0 80Q20 58 45 72T88 70T120 72M45 72Q30 86 8 84M88 70Q100 84 120 82")
  stars = [
    (66.0, 14.0, 9.0), (104.0, 18.0, 12.0), (80.0, 42.0, 11.0), (111.0, 48.0, 6.0), (5.0, 6.0, 5.0),
  ]
  moon + hills + stars.map(((x, y, radius)) => star(vec2(x, y), radius, x))
}
