// Finds where two repeats would run together, which piles up thread. It's worked out on the sheet,
// where the next repeat is the motif moved from its entry to its exit.
import vectors { vec2 }
import ../clean/grid { Grid }
import ../geometry/clipping { clipped }
import ../geometry/point { Point, inch }
import ../geometry/segment { Segment, segments_of }
import ../geometry/stroke { Stroke }
import ../geometry/vector { Vector, apart, nearest_point }
import ../rules/repeats { Fit }
import ../rules/turning { Marks }

// These are lengths on the quilt.
const closeness = inch / 100
pub const shortest_run = inch

// A long line is looked up in the grid by pieces of this length.
const search_step = 1500.0

// The parts of one repeat that run along the one that's `offset` further on, or back.
pub data PileUp { offset: Int, lines: List<Segment> }

pub fn pile_ups(strokes: [Stroke], marks: Marks, fit: Fit) -> List<PileUp> {
  scale = F64(fit.pitch) / apart(marks.entry, marks.exit)
  grid = Grid(strokes.flat_map(segments_of))

  // A motif is less than four times as wide as its pitch, so it can't get near any further repeat.
  furthest = min(fit.count - 1, 3 + closeness.ceil_div(fit.pitch))
  var found = List<PileUp>()
  for offset in -furthest..=furthest {
    if offset == 0 { continue }
    shift = (vector.of(marks.exit) - vector.of(marks.entry)) * F64(offset)
    parts = grid.segments.flat_map(it => parts_near(it, grid, shift, F64(closeness) / scale))
    lines = long_runs(parts, F64(shortest_run) / scale)
    if not lines.is_empty() { found.push(PileUp { offset, lines }) }
  }

  found
}

// Lengths along a line, from its start.
data Span { from: F64, to: F64 }

// The parts of a segment that are within reach of the grid's, once those have been shifted.
fn parts_near(segment: Segment, grid: Grid, shift: Vector, reach: F64) -> List<Segment> {
  var nearby = Set<Size>()
  for piece in segment.pieces(search_step) {
    middle = nearest_point(vector.of(piece.at(0.5)) - shift)
    radius = (piece.length() / 2.0 + reach + 2.0).to_int_clamped()
    for number in grid.near(middle, radius) { nearby.add(number) }
  }

  (start, length) = (vector.of(segment.from) - shift, segment.length())
  var spans = List<Span>()
  for number in nearby {
    if span_near(start, segment.direction(), length, grid.segments[number], reach) is some(span) {
      spans.push(span)
    }
  }

  merged(spans)
    .map(span => Segment { from: segment.at(span.from / length), to: segment.at(span.to / length) })
}

// All that's within reach of `other` is a band with a disc at each end, which a line crosses once.
fn span_near(start: Vector, direction: Vector, length: F64, other: Segment, reach: F64) -> Span? {
  var first = F64.infinity(), last = -F64.infinity()
  for center in [other.from, other.to] {
    offset = vector.of(center) - start
    (ahead, aside) = (direction.dot(offset), direction.cross(offset))
    if aside.abs() > reach { continue }
    half = (reach * reach - aside * aside).sqrt()
    (first, last) = (min(first, ahead - half), max(last, ahead + half))
  }

  (axis, offset) = (other.direction(), start - vector.of(other.from))
  from = vec2(axis.dot(offset), axis.cross(offset) + reach)
  to = from + vec2(axis.dot(direction), axis.cross(direction)) * length
  if other.from != other.to
      and clipped(from, to, vec2(other.length(), 2.0 * reach)) is some((enters, leaves)) {
    (first, last) = (min(first, (enters - from).length()), max(last, (leaves - from).length()))
  }

  span = Span { from: max(first, 0.0), to: min(last, length) }
  if span.from < span.to { span } else { none }
}

fn merged(spans: [Span]) -> List<Span> {
  var joined = List<Span>()
  for span in spans.sorted_by(span => span.from) {
    if joined.last() is some(last) and span.from <= last.to {
      joined[joined.size - 1].to = max(last.to, span.to)
    } else {
      joined.push(span)
    }
  }

  joined
}

// A point that a search has reached by a part of this length, and the furthest it has gone beyond.
data Visit { point: Point, length: F64 = 0.0, beyond: F64 = 0.0 }

// Each connected group of parts that can be followed for `least`, round any bends. Side branches
// don't add to a run.
fn long_runs(parts: [Segment], least: F64) -> List<Segment> {
  var touching = Map<Point, List<Size>>()
  for i, part in parts {
    for end in [part.from, part.to] { touching.get_or_insert(end, []).push(i) }
  }

  var is_seen = List.filled(parts.size, false), runs = List<Segment>()
  for first in parts {
    var way: List<Visit> = [Visit { point: first.from }], group = List<Segment>(), longest = 0.0
    while way.pop() is some(visit) {
      if touching.get_or_insert(visit.point, []).pop() is some(i) {
        way.push(visit)
        if is_seen[i] { continue }
        is_seen[i] = true
        part = parts[i]
        group.push(part)
        way.push(Visit {
          point: if part.from == visit.point { part.to } else { part.from },
          length: part.length(),
        })
      } else if not way.is_empty() {
        edit back = way[way.size - 1]
        longest = max(longest, back.beyond + visit.length + visit.beyond)
        back.beyond = max(back.beyond, visit.length + visit.beyond)
      }
    }

    if longest >= least { runs.append(group) }
  }

  runs
}
