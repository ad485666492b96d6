// Mends the places where lines nearly meet, whether they stop short or run a little past.
import graph
import ../geometry/point { Point }
import ../geometry/segment { Segment, segments_of }
import ../geometry/stroke { Stroke }
import ../geometry/vector { Vector, apart, heading, nearest_point }
import ./grid { Grid }
import ./weave { chains, degrees, weave }

pub data Mended {
  strokes: List<Stroke>,
  // The lines that were added to close each gap.
  bridges: List<List<Stroke>>,
  overshoots: List<Stroke>,
}

// The strokes have to be woven, and so is the result. Nothing longer than `gap` is added or
// removed.
pub fn close_gaps(strokes: [Stroke], gap: Int) -> Mended {
  (trimmed, overshoots) = trim_overshoots(strokes, gap)
  from_ends = bridge_loose_ends(trimmed, gap)
  joined = with_bridges(trimmed, from_ends)
  between_islands = bridge_islands(joined, gap)
  Mended {
    strokes: with_bridges(joined, between_islands),
    bridges: from_ends + between_islands,
    overshoots,
  }
}

fn with_bridges(strokes: [Stroke], bridges: [List<Stroke>]) -> List<Stroke> {
  if bridges.is_empty() { strokes } else { weave(strokes + bridges.flat_map(it => copy it)) }
}

fn trim_overshoots(strokes: [Stroke], gap: Int) -> (List<Stroke>, List<Stroke>) {
  var counts = degrees(strokes), kept = List<Segment>(), trimmed = List<Stroke>()
  for stroke in strokes.sorted_by(it => it.length()) {
    ends = [stroke.start(), stroke.end()].sorted_by(end => counts.get(end) else 0)
    if stroke.length() <= gap and counts.get(ends[0]) == 1 and (counts.get(ends[1]) else 0) >= 3 {
      counts.get_or_insert(ends[1], 0) -= 1
      trimmed.push(stroke)
    } else {
      kept.append(segments_of(stroke))
    }
  }

  (chains(kept), trimmed)
}

// The end of a stroke that meets nothing. Its `tail` is the numbers of the segments that lead to
// it.
data Tip { point: Point, direction: Vector, tail: List<Size> }

// A line is only carried on forward or sideways, or it would be joined to what it has just left.
fn Tip.can_reach(self, target: Point, gap: Int) -> Bool {
  apart(@point, target) <= F64(gap) and heading(@point, target).dot(@direction) > -0.3
}

// A line that ends alongside another, as a leaf's vein does, has to be closer to be joined to it.
fn Tip.can_reach_line(self, foot: Point, gap: Int) -> Bool {
  is_ahead = heading(@point, foot).dot(@direction) > 0.4
  @can_reach(foot, if is_ahead { gap } else { gap / 2 })
}

fn tips_of(strokes: [Stroke], gap: Int) -> List<Tip> {
  counts = degrees(strokes)
  var tips = List<Tip>(), first = 0
  for stroke in strokes {
    numbers: List<Size> = List.filled_by(stroke.points.size - 1, i => first + i)
    if counts.get(stroke.start()) == 1 { tips.push(tip_at_start(stroke, numbers, gap)) }
    if counts.get(stroke.end()) == 1 {
      tips.push(tip_at_start(stroke.reversed(), numbers.reversed(), gap))
    }

    first += numbers.size
  }

  tips
}

fn tip_at_start(stroke: Stroke, numbers: [Size], gap: Int) -> Tip {
  point = stroke.start()
  count = stroke.points.find_where(it => apart(point, it) > F64(gap)) else numbers.size
  Tip { point, direction: heading(stroke.points[count], point), tail: numbers[..count] }
}

// Tips that are close together are brought to one point, which is on a passing line if there is
// one.
fn bridge_loose_ends(strokes: [Stroke], gap: Int) -> List<List<Stroke>> {
  lines = Grid(strokes.flat_map(segments_of))
  var bridges = List<List<Stroke>>()
  for group in grouped(tips_of(strokes, gap), gap) {
    meeting = meeting_point(group, lines, gap) else continue
    bridges.push(group.map(tip => Stroke { points: [tip.point, meeting] }))
  }

  bridges
}

// The closest tips are grouped first, and all of a group's are within `gap` of each other.
fn grouped(tips: [Tip], gap: Int) -> List<List<Tip>> {
  var groups: List<List<Size>> = List.filled_by(tips.size, i => [i])
  var group_of: List<Size> = List.filled_by(tips.size, i => i)
  for (a, b) in facing_pairs(tips, gap) {
    (into, from) = (group_of[a], group_of[b])
    are_close = groups[into].all(i => {
      groups[from].all(j => apart(tips[i].point, tips[j].point) <= F64(gap))
    })

    if into == from or not are_close { continue }
    for moved in replace(edit groups[from], []) {
      group_of[moved] = into
      groups[into].push(moved)
    }
  }

  groups.filter(group => not group.is_empty()).map(group => group.map(i => copy tips[i]))
}

fn facing_pairs(tips: [Tip], gap: Int) -> List<(Size, Size)> {
  places = Grid(tips.map(tip => Segment { from: tip.point, to: tip.point }))
  var pairs = List<(Size, Size)>()
  for a, tip in tips {
    for b in places.near(tip.point, gap) {
      if a != b and tip.can_reach(tips[b].point, gap) { pairs.push((a, b)) }
    }
  }

  pairs.sorted_by(((a, b)) => apart(tips[a].point, tips[b].point))
}

fn meeting_point(tips: [Tip], lines: Grid, gap: Int) -> Point? {
  var sum = vector.of(tips[0].point)
  for tip in tips[1..] { sum += vector.of(tip.point) }
  middle = nearest_point(sum / F64(tips.size))
  on_lines = lines.near(middle, gap)
    .filter(number => not tips.any(tip => tip.tail.has(number)))
    .map(number => lines.segments[number].nearest_to(middle))
    .filter(foot => tips.all(tip => tip.can_reach_line(foot, gap)))
  if on_lines.min_by(foot => apart(foot, middle)) is some(foot) { return foot }
  if tips.size > 1 { middle } else { none }
}

// Shapes that all but touch, such as two circles, are joined once, where they're closest.
fn bridge_islands(strokes: [Stroke], gap: Int) -> List<List<Stroke>> {
  island_of = islands(strokes)
  var lines = Grid([]), owners = List<Size>()
  for i, stroke in strokes {
    for segment in segments_of(stroke) {
      lines.add(segment)
      owners.push(island_of[i])
    }
  }

  var crossings = List<(Segment, Size, Size)>()
  for i, stroke in strokes {
    for from in stroke.points {
      for number in lines.near(from, gap) {
        if owners[number] == island_of[i] { continue }
        span = Segment { from, to: lines.segments[number].nearest_to(from) }
        if span.length() <= F64(gap) { crossings.push((span, island_of[i], owners[number])) }
      }
    }
  }

  var joined = graph.UnionFind.new(), bridges = List<List<Stroke>>()
  for (span, a, b) in crossings.sorted_by(it => it.0.length()) {
    if joined.union(a, b) { bridges.push([Stroke { points: [span.from, span.to] }]) }
  }

  bridges
}

// A number for each stroke, which it shares with all the strokes that it's connected to.
fn islands(strokes: [Stroke]) -> List<Size> {
  var sets = graph.UnionFind.new(), first_at = Map<Point, Size>()
  for i, stroke in strokes {
    for end in [stroke.start(), stroke.end()] { _ = sets.union(i, first_at.get_or_insert(end, i)) }
  }

  sets.labels(strokes.size)
}
