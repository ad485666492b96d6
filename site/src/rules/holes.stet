// Where the needle goes in along one stroke.
import ../geometry/point { Point, between, inch, is_on_line, is_part_way, is_within }
import ../geometry/stroke { Stroke }
import ./row { are_holes_of, is_along, is_on_stroke, length_of_first }

// From 50 stitches to the inch, up to a basting stitch.
pub const shortest_stitch = inch / 50
pub const longest_stitch = inch

pub type StitchLength = Int where shortest_stitch <= it <= longest_stitch

// Holes are at whole units, which can stretch a stitch by this much. It's a hundredth of a
// millimeter.
const rounding = 4

// Spaces holes evenly along a stroke, from its start to its end.
pub fn holes_along(stroke: Stroke, longest: StitchLength) -> List<Point> {
  claim are_holes_of(result, stroke, longest)

  lengths = stroke.lengths()
  marks = even_marks(lengths.sum(), longest - rounding)
  var holes: List<Point> = [stroke.start()]
  var walked = 0
  prove is_on_line(stroke.start(), stroke.points[0], stroke.points[1])
  for i, length in lengths {
    invariant walked == lengths[..i].sum() == length_of_first(stroke, i)
    invariant every k in 1..holes.size { is_along(holes[k], stroke, marks[k]) }
    invariant 1 <= holes.size < marks.size and holes[0] == stroke.start()
    invariant marks[holes.size - 1] <= walked <= marks[holes.size]
    invariant is_within(holes[holes.size - 1], stroke.points[i], walked - marks[holes.size - 1] + 2)
    invariant every k in 1..holes.size { is_within(holes[k - 1], holes[k], longest) }
    invariant every hole in holes { is_on_stroke(hole, stroke) }
    invariant every k in 0..i {
      any hole in holes { is_within(hole, stroke.points[k], longest) }
    }

    (from, to) = (stroke.points[i], stroke.points[i + 1])
    spec earlier = holes
    proof widen(holes[holes.size - 1], from, walked - marks[holes.size - 1] + 2, longest)
    prove walked + length <= lengths.sum()
    add_holes(edit holes, from, to, length, marks, walked, longest)
    prove every hole in earlier { holes.has(hole) }
    walked += length
  }

  proof widen(holes[holes.size - 1], stroke.end(), walked - marks[holes.size - 1] + 2, longest)
  prove is_on_line(stroke.end(), stroke.points[stroke.points.size - 2], stroke.end())
  prove is_within(stroke.end(), stroke.end(), longest)
  prove holes.size == marks.size - 1
  holes.push(stroke.end())
  holes
}

// Adds a hole for each mark that falls on one straight part of a stroke, `walked` from its start.
fn add_holes(
  edit holes: List<Point>,
  from: Point,
  to: Point,
  length: Int,
  marks: [Int],
  walked: Int,
  longest: StitchLength,
) {
  proved require is_within(from, to, length)
  proved require 1 <= holes.size < marks.size and walked + length <= marks[marks.size - 1]
  proved require every k in 1..marks.size { 0 <= marks[k] - marks[k - 1] <= longest - rounding }
  proved require marks[holes.size - 1] <= walked <= marks[holes.size]
  proved require is_within(holes[holes.size - 1], from, walked - marks[holes.size - 1] + 2)
  claim (old holes).is_prefix_of(holes) and holes.size < marks.size
  claim marks[holes.size - 1] <= walked + length <= marks[holes.size]
  claim is_within(holes[holes.size - 1], to, walked + length - marks[holes.size - 1] + 2)
  claim every k in (old holes).size..holes.size {
    is_within(holes[k - 1], holes[k], longest)
      and is_on_line(holes[k], from, to)
      and 0 <= marks[k] - walked < length
      and is_part_way(holes[k], from, to, marks[k] - walked, length)
  }

  // A stitch may go round a bend, but it's no longer than the way along the stroke.
  spec first = holes.size
  while marks[holes.size] < walked + length {
    part = marks[holes.size] - walked
    hole = between(from, to, part, length)
    spec last = holes[holes.size - 1]
    spec last_part = marks[holes.size - 1] - walked
    prove if holes.size == first { is_within(last, hole, longest) } by {
      point.close_along_line(from, to, length, from, 0, hole, part)
      point.triangle_inequality(last, from, hole, 2 - last_part, part + 2)
      widen(last, hole, part - last_part + 4, longest)
    }

    prove if holes.size > first { is_within(last, hole, longest) } by {
      point.close_along_line(from, to, length, last, last_part, hole, part)
    }

    holes.push(hole)
  }

  spec last = holes[holes.size - 1]
  spec last_part = marks[holes.size - 1] - walked

  prove if holes.size > first { is_within(last, to, length - last_part + 2) } by {
    point.close_along_line(from, to, length, last, last_part, to, length)
  }
}

proof fn widen(a: Point, b: Point, reach: Int, further: Int) {
  require is_within(a, b, reach) and reach <= further
  claim is_within(a, b, further)
}

// Divides a length into the fewest equal steps that are no longer than `most`.
fn even_marks(total: Int, most: Int) -> List<Int> {
  require total >= 0 and most > 0
  claim result.size >= 2 and result[0] == 0 and result[result.size - 1] == total
  claim every i, mark in result { mark == total * i / (result.size - 1) }
  claim every i in 1..result.size - 1 { result[i] < total }
  claim every i in 1..result.size { 0 <= result[i] - result[i - 1] <= most }

  count = max(total.ceil_div(most), 1)

  List.filled_by(count + 1, i => total * i / count)
}
