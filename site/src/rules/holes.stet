// Where the needle goes in along one stroke.
import ../geometry/point { Point, between, distance, inch, is_on_line, is_part_way, is_within }
import ../geometry/stroke { Stroke }
import ./stitching {
  are_evenly_spaced, are_holes_of, follows, is_along, is_on_stroke, length_of_first, once_each,
}

// From 50 stitches to the inch, up to a basting stitch.
pub const shortest_stitch = inch / 50
pub const longest_stitch = inch

pub type StitchLength = Int where shortest_stitch <= it <= longest_stitch

// Holes are at whole units, which can stretch a stitch by this much. It's a hundredth of a
// millimeter.
const rounding = 4

// A small stroke may need shorter stitches than any that can be chosen.
type Limit = Int where rounding < it <= longest_stitch

// Spaces holes evenly along a stroke, from its start to its end. `shares_ends` says that another
// stroke joins the same two points.
pub fn holes_along(
  stroke: Stroke,
  longest: StitchLength,
  shares_ends: Bool = false,
) -> List<Point> {
  proved require not stroke.is_dot()
  claim are_holes_of(result, stroke, longest)

  // It has no more stitches than it needs, unless it curls back or shares its ends.
  claim curls_back(stroke) or shares_ends or result.size - 1 <= stitches_needed(stroke, longest)
  claim has_no_spare_holes(result, stroke, longest)

  // Stitches as long as a loop would never leave its start, and strokes with the same ends would
  // all be the same stitch if each had only one.
  var limit: Limit = longest
  if shares_ends { limit = stroke.length().clamp(rounding + 1, longest) }
  if curls_back(stroke) { limit = (stroke.reach() - 1).clamp(rounding + 1, longest) }
  places = places_along(stroke, limit)
  proof leaves_start(places, stroke, limit)
  holes = without_repeats(places)
  proof still_follows(holes, places, stroke, limit, longest)
  holes
}

// Only a stroke that stays within one stitch of its start may have more stitches than it needs.
pub spec fn has_no_spare_holes(holes: [Point], stroke: Stroke, longest: StitchLength) -> Bool {
  min(stroke.reach(), length_of_first(stroke, stroke.points.size - 1)) <= longest
    or holes.size - 1 <= stitches_needed(stroke, longest)
}

spec fn stitches_needed(stroke: Stroke, longest: Limit) -> Int {
  max(length_of_first(stroke, stroke.points.size - 1).ceil_div(longest - rounding), 1)
}

// Some hole is near the loop's furthest point, and its start isn't.
proof fn leaves_start(places: [Point], stroke: Stroke, limit: Limit) {
  require follows(places, stroke, limit)
  require stroke.start() != stroke.end() or limit < stroke.reach()
  claim any place in places { place != stroke.start() }
}

proof fn still_follows(holes: [Point], places: [Point], stroke: Stroke, limit: Int, longest: Int) {
  require follows(places, stroke, limit) and limit <= longest
  require is_thinned(holes, places) and any place in places { place != stroke.start() }
  claim follows(holes, stroke, longest)

  prove every a: Point, b: Point {
    if is_within(a, b, limit) { is_within(a, b, longest) }
  }
}

fn curls_back(stroke: Stroke) -> Bool {
  2 * distance(stroke.start(), stroke.end()) < stroke.reach()
}

// Whether the holes are the same places, reached by the same stitches, and each stitch moves.
spec fn is_thinned(holes: [Point], places: [Point]) -> Bool {
  holes.first() == places.first()
    and holes.last() == places.last()
    and (every place in places { holes.has(place) })
    and (every hole in holes { places.has(hole) })
    and every i in 1..holes.size {
      holes[i - 1] != holes[i]
        and any k in 1..places.size { places[k - 1] == holes[i - 1] and places[k] == holes[i] }
    }
}

fn without_repeats(places: [Point]) -> List<Point> {
  claim result == once_each(places) and result.size <= places.size
  claim is_thinned(result, places)

  var holes = List<Point>()
  for place in places {
    if holes.last() != place { holes.push(place) }
  }

  holes
}

fn places_along(stroke: Stroke, longest: Limit) -> List<Point> {
  claim follows(result, stroke, longest) and are_evenly_spaced(result, stroke)
  claim result.size - 1 == stitches_needed(stroke, longest)

  lengths = stroke.lengths()
  positions = even_positions(lengths.sum(), longest - rounding)
  var holes: List<Point> = [stroke.start()]
  var walked = 0
  prove is_on_line(stroke.start(), stroke.points[0], stroke.points[1])
  for i, length in lengths {
    invariant walked == lengths[..i].sum() == length_of_first(stroke, i)
    invariant every k in 1..holes.size { is_along(holes[k], stroke, positions[k]) }
    invariant 1 <= holes.size < positions.size and holes[0] == stroke.start()
    invariant positions[holes.size - 1] <= walked <= positions[holes.size]
    invariant is_within(
      holes[holes.size - 1],
      stroke.points[i],
      walked - positions[holes.size - 1] + 2,
    )
    invariant every k in 1..holes.size { is_within(holes[k - 1], holes[k], longest) }
    invariant every hole in holes { is_on_stroke(hole, stroke) }
    invariant every k in 0..i {
      any hole in holes { is_within(hole, stroke.points[k], longest) }
    }

    (from, to) = (stroke.points[i], stroke.points[i + 1])
    spec earlier = holes
    proof widen(holes[holes.size - 1], from, walked - positions[holes.size - 1] + 2, longest)
    prove walked + length <= lengths.sum()
    add_holes(edit holes, from, to, length, positions, walked, longest)
    prove every hole in earlier { holes.has(hole) }
    walked += length
  }

  proof widen(holes[holes.size - 1], stroke.end(), walked - positions[holes.size - 1] + 2, longest)
  prove is_on_line(stroke.end(), stroke.points[stroke.points.size - 2], stroke.end())
  prove is_within(stroke.end(), stroke.end(), longest)
  prove holes.size == positions.size - 1
  holes.push(stroke.end())
  holes
}

// Adds a hole for each position that falls on one straight part of a stroke, `walked` from its
// start.
fn add_holes(
  edit holes: List<Point>,
  from: Point,
  to: Point,
  length: Int,
  positions: [Int],
  walked: Int,
  longest: Limit,
) {
  proved require is_within(from, to, length)
  proved require 1 <= holes.size < positions.size
    and walked + length <= positions[positions.size - 1]
  proved require every k in 1..positions.size {
    0 <= positions[k] - positions[k - 1] <= longest - rounding
  }

  proved require positions[holes.size - 1] <= walked <= positions[holes.size]
  proved require is_within(holes[holes.size - 1], from, walked - positions[holes.size - 1] + 2)
  claim (old holes).is_prefix_of(holes) and holes.size < positions.size
  claim positions[holes.size - 1] <= walked + length <= positions[holes.size]
  claim is_within(holes[holes.size - 1], to, walked + length - positions[holes.size - 1] + 2)
  claim every k in (old holes).size..holes.size {
    is_within(holes[k - 1], holes[k], longest)
      and is_on_line(holes[k], from, to)
      and 0 <= positions[k] - walked < length
      and is_part_way(holes[k], from, to, positions[k] - walked, length)
  }

  // A stitch may go round a bend, but it's no longer than the way along the stroke.
  spec first = holes.size
  while positions[holes.size] < walked + length {
    part = positions[holes.size] - walked
    hole = between(from, to, part, length)
    spec last = holes[holes.size - 1]
    spec last_part = positions[holes.size - 1] - walked
    prove if holes.size == first { is_within(last, hole, longest) } by {
      point.close_along_line(from, to, length, from, 0, hole, part)
      point.triangle_inequality(last, from, hole, 2 - last_part, part + 2)
      widen(last, hole, part - last_part + 4, longest)
    }

    prove if holes.size > first { is_within(last, hole, longest) } by {
      point.close_along_line(from, to, length, last, last_part, hole, part)
    }

    holes.push(hole)
  }

  spec last = holes[holes.size - 1]
  spec last_part = positions[holes.size - 1] - walked

  prove if holes.size > first { is_within(last, to, length - last_part + 2) } by {
    point.close_along_line(from, to, length, last, last_part, to, length)
  }
}

proof fn widen(a: Point, b: Point, reach: Int, further: Int) {
  require is_within(a, b, reach) and reach <= further
  claim is_within(a, b, further)
}

// Divides a length into the fewest equal steps that are no longer than `most`. A position is a
// distance along it.
fn even_positions(total: Int, most: Int) -> List<Int> {
  require total >= 0 and most > 0
  claim result.size - 1 == max(total.ceil_div(most), 1)
  claim result.size >= 2 and result[0] == 0 and result[result.size - 1] == total
  claim every i, position in result { position == total * i / (result.size - 1) }
  claim every i in 1..result.size - 1 { result[i] < total }
  claim every i in 1..result.size { 0 <= result[i] - result[i - 1] <= most }

  count = max(total.ceil_div(most), 1)

  List.filled_by(count + 1, i => total * i / count)
}
