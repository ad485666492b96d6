// Reads the `transform` attribute of an SVG element.
import vectors { vec2 }
import ../geometry/outline { turn_of }
import ../geometry/vector { Vector }
import ./path_data { numbers_in }

// Where a step across goes, where a step down goes, and where the origin goes.
pub data Transform {
  across: Vector = vec2(1.0, 0.0),
  down: Vector = vec2(0.0, 1.0),
  origin: Vector = vec2(0.0, 0.0),
}

pub fn Transform.apply(self, point: Vector) -> Vector { @stretch(point) + @origin }

fn Transform.stretch(self, step: Vector) -> Vector { @across * step.x + @down * step.y }

// The furthest that a step of length 1, in any direction, can go across and go down.
pub fn Transform.reach(self) -> Vector { vec2(@across.x.hypot(@down.x), @across.y.hypot(@down.y)) }

// The transform that does `inner`, and then this one.
pub fn Transform.after(self, inner: Transform) -> Transform {
  Transform {
    across: @stretch(inner.across),
    down: @stretch(inner.down),
    origin: @apply(inner.origin),
  }
}

pub fn shift(x: F64, y: F64) -> Transform { Transform { origin: vec2(x, y) } }

pub fn read_transform(text: Str) -> Transform {
  var whole = Transform {}
  for call in text.split(')') {
    (name, some(arguments)) = call.cut('(') else continue
    whole = whole.after(named(name.replace(",", "").trim(), numbers_in(arguments)))
  }

  whole
}

fn named(name: Str, numbers: [F64]) -> Transform {
  match (name, numbers) {
    ("matrix", [a, b, c, d, x, y]) => Transform {
      across: vec2(a, b),
      down: vec2(c, d),
      origin: vec2(x, y),
    }
    ("translate", [x]) => shift(x, 0.0)
    ("translate", [x, y]) => shift(x, y)
    ("scale", [both]) => Transform { across: vec2(both, 0.0), down: vec2(0.0, both) }
    ("scale", [x, y]) => Transform { across: vec2(x, 0.0), down: vec2(0.0, y) }
    ("rotate", [degrees]) => rotation(degrees)
    ("rotate", [degrees, x, y]) => shift(x, y).after(rotation(degrees)).after(shift(-x, -y))
    ("skewX", [degrees]) => Transform { down: vec2(degrees.to_radians().tan(), 1.0) }
    ("skewY", [degrees]) => Transform { across: vec2(1.0, degrees.to_radians().tan()) }
    else => Transform {}
  }
}

fn rotation(degrees: F64) -> Transform {
  across = turn_of(degrees.to_radians())
  Transform { across, down: across.perpendicular() }
}
