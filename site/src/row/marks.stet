// Where the entry and the exit go on the cleaned drawing.
import ../geometry/bounds
import ../geometry/point { Point, farthest }
import ../geometry/segment { Segment, segments_of }
import ../geometry/stroke { Stroke }
import ../geometry/vector { apart }
import ../route/network { Network }
import ../rules/turning { Marks }

// Pairs that tie in the art can differ by this much once it's rounded onto the sheet.
const rounding = 2

// Where they are until they're moved. It's none if there are no lines.
pub fn first_marks(strokes: [Stroke]) -> Marks? {
  network = Network(strokes)
  ends = network.islands().map(island => island.map(node => network.nodes[node]))
  if best_pair(ends) is some(marks) { return marks }

  widest = try strokes.max_by(stroke => bounds.of([stroke]).width())
  box = bounds.of([widest])
  lefts = widest.points.filter(point => point.x == box.left)
  rights = widest.points.filter(point => point.x == box.right)
  lefts
    .flat_map(entry => rights.map(exit => Marks { entry, exit }))
    .max_by(marks => (merit(marks), lowness(marks)))
}

fn merit(marks: Marks) -> Int {
  marks.exit.x - marks.entry.x - (marks.exit.y - marks.entry.y).abs()
}

fn lowness(marks: Marks) -> Int { marks.entry.y + marks.exit.y }

// The lowest of the pairs with the most merit, where both points are from one group.
fn best_pair(groups: [List<Point>]) -> Marks? {
  var most = -2 * farthest, leaders = List<Marks>()
  for group in groups {
    points = group.sorted_by(point => (point.x, -point.y))
    for i, entry in points {
      for exit in reverse points[i + 1..] {
        if exit.x - entry.x < most - rounding { break }
        marks = Marks { entry, exit }
        most = max(most, merit(marks))
        if merit(marks) >= most - rounding { leaders.push(marks) }
      }
    }
  }

  leaders.filter(marks => merit(marks) >= most - rounding).max_by(lowness)
}

// The nearest point on a line, or a stroke's end if there's one within `snap` of that.
pub fn on_line(strokes: [Stroke], place: Point, snap: Int) -> Point? {
  segment = try strokes.flat_map(segments_of).min_by(segment => segment.distance_to(place))
  nearest = segment.nearest_to(place)
  end = try strokes.flat_map(it => [it.start(), it.end()]).min_by(end => apart(end, nearest))
  if apart(end, nearest) < F64(snap) { end } else { nearest }
}

// Makes a point that's on a line the end of a stroke.
pub fn split_at(take strokes: List<Stroke>, mark: Point) -> List<Stroke> {
  if strokes.any(stroke => stroke.start() == mark or stroke.end() == mark) { return strokes }
  var number = 0, bend = 1, least = F64.infinity()
  for i, stroke in strokes {
    for k in 1..stroke.points.size {
      distance = (Segment { from: stroke.points[k - 1], to: stroke.points[k] }).distance_to(mark)
      if distance < least { (number, bend, least) = (i, k, distance) }
    }
  }

  var before = copy strokes[number].points[..bend], after = copy strokes[number].points[bend..]
  if before.last() != mark { before.push(mark) }
  if after.first() != mark { after.insert(0, mark) }
  strokes[number] = Stroke { points: before }
  strokes.insert(number + 1, Stroke { points: after })
  strokes
}

// Both marks have to be the ends of strokes.
pub fn are_connected(strokes: [Stroke], marks: Marks) -> Bool {
  network = Network(strokes)
  (entry, exit) = (network.node_at(marks.entry), network.node_at(marks.exit))
  network.islands().any(island => island.has(entry) and island.has(exit))
}
