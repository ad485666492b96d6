// Moving points along a row, and why a stroke's holes are still its holes afterward.
import ../geometry/point { Point, distance, farthest, is_on_line, is_within }
import ../geometry/stroke { Stroke }
import ./holes { StitchLength, has_no_spare_holes }
import ./stitching {
  are_evenly_spaced, are_holes_of, follows, is_along, is_on_stroke, length_of_first, once_each,
}

pub spec fn is_moved(copies: [Point], points: [Point], rightward: Int) -> Bool {
  copies.size == points.size and every i, point in points {
    copies[i].x == point.x + rightward and copies[i].y == point.y
  }
}

pub fn moved(points: [Point], rightward: Int) -> List<Point> {
  claim is_moved(result, points, rightward)

  points.map(it => it.moved(rightward))
}

pub proof fn keeps_reach(later: Stroke, stroke: Stroke, shift: Int) {
  require is_moved(later.points, stroke.points, shift)
  claim later.reach() == stroke.reach() and later.is_dot() == stroke.is_dot()

  prove every i in 0..stroke.points.size {
    distance(later.start(), later.points[i]) == distance(stroke.start(), stroke.points[i])
  }
}

proof fn keeps_distance(later: Stroke, stroke: Stroke, shift: Int, i: Int, k: Int) {
  require is_moved(later.points, stroke.points, shift)
  require 0 <= i < stroke.points.size and 0 <= k < stroke.points.size
  claim distance(later.points[i], later.points[k]) == distance(stroke.points[i], stroke.points[k])
}

proof fn keeps_length(later: Stroke, stroke: Stroke, shift: Int, count: Int) {
  require is_moved(later.points, stroke.points, shift) and 0 <= count < stroke.points.size
  claim length_of_first(later, count) == length_of_first(stroke, count)

  if count == 0 { return }
  keeps_length(later, stroke, shift, count - 1)
  keeps_distance(later, stroke, shift, count - 1, count)
}

proof fn stays_on_stroke(hole: Point, first: Point, later: Stroke, stroke: Stroke, shift: Int) {
  require is_moved(later.points, stroke.points, shift) and is_on_stroke(first, stroke)
  require hole.x == first.x + shift and hole.y == first.y
  claim is_on_stroke(hole, later)

  prove every i in 1..stroke.points.size {
    is_on_line(hole, later.points[i - 1], later.points[i])
      == is_on_line(first, stroke.points[i - 1], stroke.points[i])
  }
}

proof fn stays_along(
  hole: Point,
  first: Point,
  later: Stroke,
  stroke: Stroke,
  shift: Int,
  position: Int,
) {
  require is_moved(later.points, stroke.points, shift) and is_along(first, stroke, position)
  require hole.x == first.x + shift and hole.y == first.y
  claim is_along(hole, later, position)

  prove every i in 0..stroke.points.size - 1 {
    length_of_first(later, i) == length_of_first(stroke, i)
      and distance(later.points[i], later.points[i + 1])
        == distance(stroke.points[i], stroke.points[i + 1])
  }
}

proof fn still_follows(
  copies: [Point],
  holes: [Point],
  later: Stroke,
  stroke: Stroke,
  shift: Int,
  longest: Int,
) {
  require is_moved(later.points, stroke.points, shift) and is_moved(copies, holes, shift)
  require follows(holes, stroke, longest)
  claim follows(copies, later, longest)

  prove every i in 0..holes.size { is_on_stroke(copies[i], later) } by {
    stays_on_stroke(copies[i], holes[i], later, stroke, shift)
  }

  prove every i in 0..holes.size {
    every k in 0..stroke.points.size {
      is_within(copies[i], later.points[k], longest)
        == is_within(holes[i], stroke.points[k], longest)
    }
  }
}

proof fn thins_alike(copies: [Point], places: [Point], shift: Int) {
  require is_moved(copies, places, shift)
  claim is_moved(once_each(copies), once_each(places), shift)

  if places.size > 0 {
    thins_alike(copies[..places.size - 1], places[..places.size - 1], shift)
  }
}

proof fn thinning_keeps_each(places: [Point]) {
  claim every place in places { once_each(places).has(place) }

  if places.size > 0 { thinning_keeps_each(places[..places.size - 1]) }
}

proof fn stays_evenly_spaced(
  copies: [Point],
  places: [Point],
  later: Stroke,
  stroke: Stroke,
  shift: Int,
) {
  require is_moved(later.points, stroke.points, shift)
    and is_moved(copies, once_each(places), shift)
  require are_evenly_spaced(places, stroke) and places.size <= Size.max_items() and shift >= 0
  claim any others: List<Point> {
    are_evenly_spaced(others, later) and copies == once_each(others)
  }

  thinning_keeps_each(places)
  prove every place in places { place.x + shift <= farthest }
  others = places.map(place => Point { x: min(place.x + shift, farthest), y: place.y })
  thins_alike(others, places, shift)
  keeps_length(later, stroke, shift, stroke.points.size - 1)
  total = length_of_first(stroke, stroke.points.size - 1)
  prove every i in 1..places.size - 1 {
    is_along(others[i], later, total * i / (places.size - 1))
  } by {
    stays_along(others[i], places[i], later, stroke, shift, total * i / (places.size - 1))
  }

  // The moved places are the ones that the claim asks for.
  prove are_evenly_spaced(others, later) and copies == once_each(others)
}

pub proof fn keeps_holes(
  copies: [Point],
  holes: [Point],
  later: Stroke,
  stroke: Stroke,
  shift: Int,
  longest: StitchLength,
) {
  require is_moved(later.points, stroke.points, shift)
    and is_moved(copies, holes, shift)
    and shift >= 0
  require are_holes_of(holes, stroke, longest) and has_no_spare_holes(holes, stroke, longest)
  claim are_holes_of(copies, later, longest) and has_no_spare_holes(copies, later, longest)

  keeps_reach(later, stroke, shift)
  keeps_length(later, stroke, shift, stroke.points.size - 1)
  still_follows(copies, holes, later, stroke, shift, longest)
  prove every places: List<Point> {
    if are_evenly_spaced(places, stroke) and holes == once_each(places) {
      any others: List<Point> {
        are_evenly_spaced(others, later) and copies == once_each(others)
      }
    }
  } by {
    if are_evenly_spaced(places, stroke) and holes == once_each(places) {
      stays_evenly_spaced(copies, places, later, stroke, shift)
    }
  }
}
