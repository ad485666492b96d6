// Removes the parts of strokes that run alongside a line that's already there.
import math
import ../geometry/point { Point }
import ../geometry/segment { Segment, segments_of }
import ../geometry/stroke { Stroke }
import ../geometry/vector { apart, heading }
import ./grid { Grid }

// The cosine of 18 degrees. Lines that meet at a wider angle are crossing, and not doubled.
const parallel = 0.95

// The cosine of 2 degrees. Curves that graze each other are only this parallel for a moment, so
// lines that keep it up for `shortest_shared_side` are doubled, as the sides of two tiles are.
const exactly_parallel = 0.9994
const shortest_shared_side = 1200.0

// The cosine of 12 degrees. A merge that's any gentler would be a double itself.
const gentlest_merge = 0.978

// These are multiples of the tolerance.
const shortest_double = 8.0
pub const shortest_double_at_an_end = 5.0

// These count the pieces that a stroke is looked at in, which are up to half the tolerance long.
const longest_corner = 8
const merging_pieces = 4

pub data Undoubled { kept: List<Stroke> = [], removed: List<Stroke> = [] }

// The longer of two strokes is the one that's kept. What's left of the other is joined to it.
pub fn remove_doubles(strokes: [Stroke], tolerance: Int) -> Undoubled {
  if tolerance == 0 { return Undoubled { kept: strokes } }
  var result = Undoubled {}, drawn = Grid([])
  for stroke in strokes.sorted_by(it => -it.length()) {
    pieces = survey(stroke, drawn, tolerance)
    doubles = doubled_spans(pieces, tolerance)
    for span in doubles { result.removed.push(stroke_of(pieces[span.from..span.to])) }
    for rest in remainders(pieces, doubles) {
      for segment in segments_of(rest) { drawn.add(segment) }
      result.kept.push(rest)
    }
  }

  result
}

data Piece {
  segment: Segment,
  ends_at_bend: Bool,
  // The nearest point of any line that's close by, whichever way that runs.
  nearest: Point? = none,
  // The nearest line that this piece runs alongside.
  twin: Twin? = none,
}

// `foot` is its nearest point to the middle of the piece.
data Twin { line: Segment, foot: Point }

fn piece_length(tolerance: Int) -> F64 { F64(max(tolerance / 2, 100)) }

fn survey(stroke: Stroke, drawn: Grid, tolerance: Int) -> List<Piece> {
  var pieces = List<Piece>()
  for segment in segments_of(stroke) {
    parts = segment.pieces(piece_length(tolerance))
    for i, part in parts {
      pieces.push(Piece { segment: part, ends_at_bend: i == parts.size - 1 })
    }
  }

  // A stroke can double itself too, but only by coming back to a part that it has left behind.
  var behind = Grid([]), oldest = 0, lead = 0.0
  for i in 0..pieces.size {
    while lead - pieces[oldest].segment.length() > 2.0 * F64(tolerance) {
      if pieces[oldest].twin is none { behind.add(pieces[oldest].segment) }
      lead -= pieces[oldest].segment.length()
      oldest += 1
    }

    pieces[i].look_around(drawn, tolerance)
    pieces[i].look_around(behind, tolerance)
    lead += pieces[i].segment.length()
  }

  pieces
}

fn Piece.look_around(edit self, grid: Grid, tolerance: Int) {
  (middle, direction) = (@segment.at(0.5), @segment.direction())
  var to_twin = if @twin is some(twin) { apart(middle, twin.foot) } else { F64(tolerance) }

  // The corners of two squares, one inside the other, are further apart than their sides.
  reach = tolerance * 3 / 2
  var to_nearest = if @nearest is some(point) { apart(middle, point) } else { F64(reach) }
  for number in grid.near(middle, reach) {
    other = grid.segments[number]
    foot = other.nearest_to(middle)
    distance = apart(middle, foot)
    if distance <= to_nearest { (@nearest, to_nearest) = (foot, distance) }
    if distance > to_twin or other.direction().dot(direction).abs() < parallel { continue }

    // A piece that carries on from the end of a line isn't beside it.
    lengthwise = (vector.of(foot) - vector.of(middle)).dot(direction).abs()
    if lengthwise <= distance / 3.0 + 2.0 {
      (@twin, to_twin) = (Twin { line: other, foot }, distance)
    }
  }
}

// The pieces from `from` up to, but not including, `to`.
data Span { from: Size, to: Size }

fn doubled_spans(pieces: [Piece], tolerance: Int) -> List<Span> {
  can_trim = can_trim_ends(pieces, tolerance)
  var spans = List<Span>(), next = 0
  while pieces[next..].find_where(piece => piece.twin is not none) is some(skipped) {
    span = span_from(pieces, next + skipped, can_trim)
    if is_double(pieces, span, tolerance) { spans.append(between_rungs(pieces, span, tolerance)) }
    next = span.to
  }

  spans
}

// Follows a twin for as long as it lasts, round any corners, and on to an end that's close by.
fn span_from(pieces: [Piece], first: Size, can_trim: Bool) -> Span {
  var last = first
  for i in first..pieces.size {
    if pieces[i].nearest is none or i - last > longest_corner { break }
    if pieces[i].twin is not none { last = i }
  }

  Span {
    from: if can_trim and is_stub(pieces[..first]) { 0 } else { first },
    to: if can_trim and is_stub(pieces[last + 1..]) { pieces.size } else { last + 1 },
  }
}

// A ring's ends go together or not at all, since trimming just one would open it.
fn can_trim_ends(pieces: [Piece], tolerance: Int) -> Bool {
  if pieces[0].segment.from != pieces[pieces.size - 1].segment.to { return true }
  first = pieces.find_where(piece => piece.twin is not none) else return false
  last = pieces.find_last_where(piece => piece.twin is not none) else return false
  is_stub(pieces[..first])
    and is_stub(pieces[last + 1..])
    and not leaps(pieces[last..] + pieces[..=first], tolerance)
}

fn is_stub(pieces: [Piece]) -> Bool {
  pieces.size <= merging_pieces and pieces.all(piece => piece.nearest is not none)
}

// Curves that only graze each other are left alone, unless that's all there is to the stroke.
fn is_double(pieces: [Piece], span: Span, tolerance: Int) -> Bool {
  if length_of(pieces[span.from..span.to].filter(is_exactly_parallel)) >= shortest_shared_side {
    return true
  }

  doubled = length_of(pieces[span.from..span.to].filter(piece => piece.twin is not none))
  match (span.from == 0, span.to == pieces.size) {
    (true, true) => doubled > length_of(pieces) / 2.0
    (false, false) => doubled >= shortest_double * F64(tolerance)
    else => doubled >= shortest_double_at_an_end * F64(tolerance)
  }
}

fn is_exactly_parallel(piece: Piece) -> Bool {
  twin = piece.twin else return false
  twin.line.direction().dot(piece.segment.direction()).abs() >= exactly_parallel
}

fn length_of(pieces: [Piece]) -> F64 { math.sum_of(pieces, piece => piece.segment.length()) }

// A span may go along one line, across, and along another, as a tile's outline does. The part that
// goes across is near one or the other all the way, but like a ladder's rung it doubles neither.
fn between_rungs(pieces: [Piece], span: Span, tolerance: Int) -> List<Span> {
  var spans = List<Span>(), from = span.from, next = span.from
  while pieces[next..span.to].find_where(piece => piece.twin is none) is some(skipped) {
    start = next + skipped
    next = start
    while next < span.to and pieces[next].twin is none { next += 1 }
    if leaps(pieces[max(start - 1, span.from)..min(next + 1, span.to)], tolerance) {
      spans.push(Span { from, to: start })
      from = next
    }
  }

  spans.push(Span { from, to: span.to })
  spans.filter(it => it.from < it.to)
}

// Whether what's beside these pieces has a break in it. Round a corner, it keeps pace with them.
fn leaps(pieces: [Piece], tolerance: Int) -> Bool {
  feet = pieces.filter_map(piece => piece.twin?.foot else piece.nearest)
  for i in 1..feet.size {
    if apart(feet[i - 1], feet[i]) > 2.0 * piece_length(tolerance) { return true }
  }

  false
}

fn remainders(pieces: [Piece], doubles: [Span]) -> List<Stroke> {
  var strokes = List<Stroke>()
  for i in 0..=doubles.size {
    before = if i == 0 { none } else { doubles.get(i - 1) }
    after = doubles.get(i)
    (from, to) = (before?.to else 0, after?.from else pieces.size)
    if from >= to { continue }
    var points = stroke_of(pieces[from..to]).points
    if before is some(span) {
      points.insert(0, merge_point(points[0], pieces[span.from..span.to].reversed()))
    }

    if after is some(span) {
      points.push(merge_point(points[points.size - 1], pieces[span.from..span.to]))
    }

    strokes.push(Stroke { points })
  }

  strokes
}

// Joining the twin a little way along makes a gentle merge, where the nearest point makes a step.
// It's joined before it turns, or the merge would be a new line across its corner.
fn merge_point(from: Point, doubled: [Piece]) -> Point {
  twins = doubled.filter_map(piece => piece.twin)
  gentle = twins[..=min(merging_pieces, twins.size / 2)].last_where(twin => {
    along = twin.line.direction()
    along.dot(twins[0].line.direction()).abs() >= parallel
      and heading(from, twin.foot).dot(along).abs() <= gentlest_merge
  })

  gentle?.foot else twins[0].line.nearest_to(from)
}

fn stroke_of(pieces: [Piece]) -> Stroke {
  bends = pieces[..pieces.size - 1].filter(it => it.ends_at_bend).map(it => it.segment.to)
  Stroke { points: [pieces[0].segment.from] + bends + [pieces[pieces.size - 1].segment.to] }
}
