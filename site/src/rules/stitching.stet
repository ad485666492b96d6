// What it means for needle holes to sew a stroke. These are for the claims, and never run.
import ../geometry/point { Point, distance, is_on_line, is_part_way, is_within }
import ../geometry/stroke { Stroke }

// Whether stitching from each hole to the next sews this stroke from end to end, and nothing else.
pub spec fn are_holes_of(holes: [Point], stroke: Stroke, longest: Int) -> Bool {
  follows(holes, stroke, longest)
    and (every i in 1..holes.size { holes[i - 1] != holes[i] })
    and any places: List<Point> {
      are_evenly_spaced(places, stroke) and holes == once_each(places)
    }
}

pub spec fn follows(holes: [Point], stroke: Stroke, longest: Int) -> Bool {
  holes.size >= 2
    and holes[0] == stroke.start()
    and holes[holes.size - 1] == stroke.end()
    and (every i in 1..holes.size { is_within(holes[i - 1], holes[i], longest) })
    and (every hole in holes { is_on_stroke(hole, stroke) })
    // No bend of the stroke is passed over.
    and (every bend in stroke.points {
      any hole in holes { is_within(hole, bend, longest) }
    })
}

// Where a stroke doubles back, two neighboring places may be one hole.
pub spec fn once_each(places: [Point]) -> [Point] {
  last = places.last() else return []
  before = once_each(places[..places.size - 1])
  if before.last() == last { before } else { before + [last] }
}

pub spec fn is_on_stroke(hole: Point, stroke: Stroke) -> Bool {
  any i in 1..stroke.points.size { is_on_line(hole, stroke.points[i - 1], stroke.points[i]) }
}

// The length of a stroke's first `count` straight parts.
pub spec fn length_of_first(stroke: Stroke, count: Int) -> Int {
  require 0 <= count < stroke.points.size

  if count == 0 { return 0 }
  length_of_first(stroke, count - 1) + distance(stroke.points[count - 1], stroke.points[count])
}

// Whether a hole is `position` along a stroke from its start.
pub spec fn is_along(hole: Point, stroke: Stroke, position: Int) -> Bool {
  any i in 0..stroke.points.size - 1 {
    (from, to, part) =
      (stroke.points[i], stroke.points[i + 1], position - length_of_first(stroke, i))
    0 <= part < distance(from, to) and is_part_way(hole, from, to, part, distance(from, to))
  }
}

// Whether the holes go along the stroke in order, and divide its length equally.
pub spec fn are_evenly_spaced(holes: [Point], stroke: Stroke) -> Bool {
  (total, stitches) = (length_of_first(stroke, stroke.points.size - 1), holes.size - 1)
  every i in 1..stitches { is_along(holes[i], stroke, total * i / stitches) }
}
