import json { Json }
import ./point { Point, distance }

// A line of the drawing, which runs straight from each of its points to the next.
pub data Stroke { points: List<Point> } where points.size >= 2
pub Stroke is Json

pub fn Stroke.start(self) -> Point { @points[0] }
pub fn Stroke.end(self) -> Point { @points[@points.size - 1] }
pub fn Stroke.reversed(self) -> Stroke { Stroke { points: @points.reversed() } }

// The length of each straight part.
pub fn Stroke.lengths(self) -> List<Size> {
  claim result.size == @points.size - 1
  claim every i, length in result { length == distance(@points[i], @points[i + 1]) }

  List.filled_by(@points.size - 1, i => distance(@points[i], @points[i + 1]))
}

pub fn Stroke.length(self) -> Int { @lengths().sum() }

// How far it gets from its start.
pub fn Stroke.reach(self) -> Size {
  claim every point in @points { distance(@start(), point) <= result }
  claim any point in @points { distance(@start(), point) == result }

  @points.map(point => distance(@start(), point)).max() else panic("a stroke has points")
}

// A loop that stays within half a thousandth of an inch has no room for a stitch.
pub fn Stroke.is_dot(self) -> Bool { @start() == @end() and @reach() <= 5 }

// These are the same whichever way it was drawn.
pub fn Stroke.ends(self) -> (Point, Point) {
  (start, end) = (@start(), @end())
  if (start.x, start.y) <= (end.x, end.y) { (start, end) } else { (end, start) }
}
