// The pen's line, which is smoothed only as far as it can be while staying where it was drawn.
import ../geometry/outline { Outline, smoothed }
import ../geometry/vector { Vector }
import ./sketch { flatness, sheet_size }

// A pen's points are at least this far apart, which is about three pixels.
pub const pen_spacing = 400.0

// The line has to pass within 1/250 of the sheet's width of each place. A tenth of that is left for
// rounding and simplifying it.
const leeway = 0.9 * sheet_size.x / 250.0

pub fn pen_line(places: [Vector]) -> Outline {
  (points, freedoms) = spaced(places)
  var line = copy points
  for _ in 0..2 {
    for i, wanted in smoothed(copy line) {
      pull = wanted - points[i]
      line[i] = points[i] + pull.normalize_or_zero() * min(pull.length(), freedoms[i])
    }
  }

  line
}

// The places that become the line's points, and how far each may be moved. That's less beside any
// that were passed over, and nothing where the line crosses the sheet's edge and will be cut.
fn spaced(places: [Vector]) -> (Outline, List<F64>) {
  var points: Outline = [places[0]], freedoms: List<F64> = [leeway], last = 0
  for i in 1..places.size {
    (from, to) = (places[last], places[i])
    is_coming_on = is_on_sheet(to) and not is_on_sheet(from)
    if (to - from).length() < pen_spacing and not is_coming_on { continue }
    stray = places[last + 1..i].map(place => distance_from(from, to, place)).max() else 0.0
    freedom = if is_on_sheet(from) and is_on_sheet(to) { leeway - stray } else { 0.0 }
    freedoms[freedoms.size - 1] = min(freedoms[freedoms.size - 1], freedom)
    freedoms.push(freedom)
    points.push(to)
    last = i
  }

  (points, freedoms)
}

// A line that only grazes the sheet is simplified away, so that doesn't count.
fn is_on_sheet(place: Vector) -> Bool {
  inset = place.min(sheet_size - place)
  min(inset.x, inset.y) > flatness + 1.0
}

// How far a place is from the straight line between two others.
fn distance_from(from: Vector, to: Vector, place: Vector) -> F64 {
  share = (place - from).dot(to - from) / (to - from).length_squared()
  (from.mix(to, share.clamp(0.0, 1.0)) - place).length()
}
