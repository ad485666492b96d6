// Removes the doubles that only appear once strokes have been cut at their junctions.
import ../geometry/point { Point }
import ../geometry/segment { segments_of }
import ../geometry/stroke { Stroke }
import ./doubles { Undoubled, shortest_double_at_an_end }
import ./weave { degrees }

// Of two strokes that join the same points and keep within the tolerance, the longer is removed. So
// whatever was connected still is.
pub fn remove_slivers(strokes: [Stroke], tolerance: Int) -> Undoubled {
  var shorter = Map<(Point, Point), List<Stroke>>(), counts = degrees(strokes)
  var is_sliver = List.filled(strokes.size, false)
  lengths = strokes.map(stroke => stroke.length())
  for i in List.filled_by(strokes.size, i => i).sorted_by(i => lengths[i]) {
    (start, end) = strokes[i].ends()
    edit others = shorter.get_or_insert((start, end), [])

    // Between two even junctions, removing one costs a cut. That isn't worth it for a mere graze.
    is_spared = F64(lengths[i]) < shortest_double_at_an_end * F64(tolerance)
      and [start, end].all(point => (counts.get(point) else 0) % 2 == 0)
    if is_spared or not others.any(other => keeps_near(strokes[i], other, tolerance)) {
      others.push(strokes[i])
      continue
    }

    is_sliver[i] = true
    for point in [start, end] { counts.get_or_insert(point, 0) -= 1 }
  }

  var result = Undoubled {}
  for i, stroke in strokes {
    if is_sliver[i] { result.removed.push(stroke) } else { result.kept.push(stroke) }
  }

  result
}

fn keeps_near(stroke: Stroke, other: Stroke, tolerance: Int) -> Bool {
  lines = segments_of(other)
  segments_of(stroke).all(segment => {
    segment.pieces(100.0).all(piece => lines.any(it => it.distance_to(piece.to) <= F64(tolerance)))
  })
}
