import ../geometry/bounds { Bounds }
import ../helpers/lines { at }

// Each thread runs an inch and a half to the right, on a pattern of one sheet.
fn labels_at(starts: [Point]) -> List<(Text, Spot)> {
  var inked = Ink()
  threads: List<List<Point>> = starts.map(start => [start, at(start.x + 15_000, start.y)])
  labels_for(threads, Tiling(Bounds { left: 0, top: 0, right: 60_000, bottom: 80_000 }), edit inked)
    .map(label => (copy label.text, label.at()))
}

test "a label is above its start, or else as near as there's room" {
  expect labels_at([at(30_000, 40_000)]) == [("Start", Spot { x: 30_000, y: 38_000 })]
  expect labels_at([at(30_000, 40_000), at(32_000, 40_000)])
    == [("Start 1", Spot { x: 30_000, y: 38_000 }), ("Start 2", Spot { x: 32_000, y: 43_300 })]
}

test "labels that have no room near their starts are left out" {
  labels = labels_at(List.filled_by(100, i => at(30_000 + i, 40_000)))
  expect 8 <= labels.size < 100 and labels[0].0 == "Start 1"
}
