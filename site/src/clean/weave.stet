// Makes strokes meet only at their ends, so that the needle can turn wherever two lines touch.
import ../geometry/point { Point }
import ../geometry/segment { Segment, segments_of }
import ../geometry/stroke { Stroke }
import ../geometry/vector { apart }
import ./grid { Grid }

// Lines that are this close count as touching. It only allows for rounding, since any more would
// merge curves that graze each other.
const touch = 4

// Cuts the strokes where they cross or touch, and joins them where just two ends meet.
pub fn weave(strokes: [Stroke]) -> List<Stroke> {
  var welder = Welder {}, segments = List<Segment>()
  for stroke in strokes {
    segments.append(segments_of(Stroke { points: stroke.points.map(it => welder.weld(it)) }))
  }

  grid = Grid(distinct(segments))
  var pieces = List<Segment>()
  for number, cuts in cuts_of(grid) {
    whole = grid.segments[number]
    inner = cuts.map(cut => welder.weld(cut)).filter(cut => cut != whole.from and cut != whole.to)
    points = [whole.from] + inner.sorted_by(cut => apart(whole.from, cut)) + [whole.to]
    pieces.append(segments_of(Stroke { points }))
  }

  chains(pieces)
}

// Treats points that are within `touch` of each other as the first of them that was seen.
type Welder { squares: Map<(Int, Int), List<Point>> = Map() }

fn Welder.weld(edit self, point: Point) -> Point {
  size = 64 * touch
  for column in (point.x - touch) / size..=(point.x + touch) / size {
    for row in (point.y - touch) / size..=(point.y + touch) / size {
      known = @squares.get((column, row)) else continue
      if known.first_where(it => apart(it, point) <= F64(touch)) is some(same) { return same }
    }
  }

  @squares.get_or_insert((point.x / size, point.y / size), []).push(point)
  point
}

// For each segment, the places where another crosses it or ends on it.
fn cuts_of(grid: Grid) -> List<List<Point>> {
  var cuts = List.filled(grid.segments.size, List<Point>())
  var last_compared = List.filled(grid.segments.size, -1)
  for a, first in grid.segments {
    for b in grid.along(first, touch) {
      if b <= a or last_compared[b] == a { continue }
      last_compared[b] = a
      second = grid.segments[b]
      (on_first, on_second) = (ends_on(first, second), ends_on(second, first))
      if on_first.is_empty() and on_second.is_empty() and first.crossing(second) is some(crossing) {
        cuts[a].push(crossing)
        cuts[b].push(crossing)
      }

      cuts[a].append(on_first)
      cuts[b].append(on_second)
    }
  }

  cuts
}

fn ends_on(segment: Segment, other: Segment) -> List<Point> {
  [other.from, other.to].filter(end => segment.distance_to(end) <= F64(touch))
}

// Leaves out repeats, in either direction, and segments that have no length.
fn distinct(segments: [Segment]) -> List<Segment> {
  var seen = Set<Segment>(), kept = List<Segment>()
  for segment in segments {
    (from, to) = (segment.from, segment.to)
    if from == to or seen.has(segment) or seen.has(Segment { from: to, to: from }) { continue }
    seen.add(segment)
    kept.push(segment)
  }

  kept
}

// Joins segments into the longest strokes that have no junction in the middle.
pub fn chains(segments: [Segment]) -> List<Stroke> {
  var chainer = Chainer(distinct(segments)), strokes = List<Stroke>()
  starts = chainer.segments.flat_map(segment => [segment.from, segment.to])

  // Whatever isn't reached from a junction or a loose end is a ring, which can start anywhere.
  for start in starts.filter(point => not chainer.is_midway(point)) + starts {
    if chainer.follow(start) is some(stroke) { strokes.push(stroke) }
  }

  strokes
}

type Chainer { segments: List<Segment>, touching: Map<Point, List<Size>>, is_used: List<Bool> }

fn Chainer.new(take segments: List<Segment>) -> Chainer {
  var touching = Map<Point, List<Size>>()
  for number, segment in segments {
    for end in [segment.from, segment.to] { touching.get_or_insert(end, []).push(number) }
  }

  Chainer { touching, is_used: List.filled(segments.size, false), segments }
}

fn Chainer.is_midway(self, point: Point) -> Bool { @touching.get(point)?.size == 2 }

fn Chainer.follow(edit self, start: Point) -> Stroke? {
  var points: List<Point> = [start], here = start
  while @touching.get(here)?.first_where(it => not @is_used[it]) is some(found) {
    number = copy found
    @is_used[number] = true
    here = if @segments[number].from == here {
      @segments[number].to
    } else {
      @segments[number].from
    }

    points.push(here)
    if not @is_midway(here) { break }
  }

  if points.size < 2 { none } else { Stroke { points } }
}

// How many strokes end at each point.
pub fn degrees(strokes: [Stroke]) -> Map<Point, Int> {
  var counts = Map<Point, Int>()
  for stroke in strokes {
    for end in [stroke.start(), stroke.end()] { counts.get_or_insert(end, 0) += 1 }
  }

  counts
}
