import random
import vectors { vec2 }
import ../geometry/segment { segments_of }
import ../geometry/stroke { Stroke }
import ../geometry/vector { nearest_point }
import ./sketch { Sketch, sheet_center, sheet_width }
import ./tools { Drag }

fn drawn_through(places: [Vector]) -> List<Stroke> {
  var drag = Drag(:pen, :off, Sketch.blank(), places[0])
  for place in places[1..] { drag.move_to(place) }
  drag.strokes()
}

// The places that the line misses by more than 1/250 of the sheet's width. It's cut at the sheet's
// edge, where a place that only touches the sheet leaves a dot, so those are checked before the
// cut.
fn missed(places: [Vector]) -> List<Vector> {
  parts = drawn_through(places).flat_map(segments_of)
  uncut = pen_line(places)
  most = F64(sheet_width) / 250.0
  places.filter(place => {
    if 15.0 < place.x < sheet_size.x - 15.0 and 15.0 < place.y < sheet_size.y - 15.0 {
      parts.all(part => part.distance_to(nearest_point(place)) > most)
    } else {
      uncut.all(point => (point - place).length() > most)
    }
  })
}

// Each is the longest move that a hand makes at that pace, in the sheet's units.
table Pace  | reach: F64 {
  trembling | 150.0
  slow      | 450.0
  steady    | 1500.0
  brisk     | 6000.0
  wild      | 60_000.0
}

test "the pen's line passes close to every place, at any pace, and at the sheet's edges" (
  paces: [Pace],
  seed: u32,
  is_at_edge: Bool,
) {
  var dice = random.new(seed)
  start = if is_at_edge { vec2(200.0, 200.0) } else { sheet_center }

  // The first move is too long to be taken for a click.
  var places: List<Vector> = [start + vec2(900.0, 0.0), start]
  for pace in paces {
    for _ in 0..1 + dice.below(12) {
      step = (vec2(dice.float(), dice.float()) * 2.0 - 1.0) * pace.reach
      places.push(places[places.size - 1] + step)
    }
  }

  expect missed(places) == []
}

test "a pen that grazes the sheet's edge, and then strays a little further on, leaves a line" {
  places = [(9000.0, -3000.0), (9000.0, 1.0), (9000.0, 250.0), (9000.0, -3000.0)]
  expect missed(places.map(((x, y)) => vec2(x, y))) == []
}

// A pixel is about 160 units, so these shake by one or two, and move on by one to six.
test "a shake that's well within that is smoothed away, at any pace" {
  (step, shake) = (each(160.0, 320.0, 480.0, 960.0), each(160.0, 320.0))
  places = List.filled_by(101, i => sheet_center + vec2(F64(i - 50) * step, F64(i % 2) * shake))
  expect F64(drawn_through(places)[0].length()) < 100.0 * step * 1.01
}
