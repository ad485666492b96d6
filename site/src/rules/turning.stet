// A motif's entry and exit, and the turn that makes them level.
import ../geometry/point { Point }
import ../geometry/stroke { Stroke }

pub data Marks { entry: Point, exit: Point }

// Where a point is once the motif has been turned about its entry. Both are multiplied by the
// distance between the marks, which keeps them whole, so the turn is exact.
pub fn Marks.along(self, point: Point) -> Int {
  (point.x - @entry.x) * (@exit.x - @entry.x) + (point.y - @entry.y) * (@exit.y - @entry.y)
}

pub fn Marks.below(self, point: Point) -> Int {
  (point.y - @entry.y) * (@exit.x - @entry.x) - (point.x - @entry.x) * (@exit.y - @entry.y)
}

// The box round a turned motif and its marks. The entry is at (0, 0), and the exit at (span, 0).
pub data Turned { span: Int, left: Int, top: Int, right: Int, bottom: Int }
  where left <= 0 <= span <= right and top <= 0 <= bottom

pub fn Turned.width(self) -> Int { @right - @left }
pub fn Turned.height(self) -> Int { @bottom - @top }

pub spec fn Turned.has(self, marks: Marks, point: Point) -> Bool {
  @left <= marks.along(point) <= @right and @top <= marks.below(point) <= @bottom
}

pub fn turned(strokes: [Stroke], marks: Marks) -> Turned {
  points = strokes.flat_map(stroke => copy stroke.points)
  span = marks.along(marks.exit)
  var box = Turned { span, left: 0, top: 0, right: span, bottom: 0 }
  for point in points {
    (x, y) = (marks.along(point), marks.below(point))
    box = Turned {
      span,
      left: min(box.left, x),
      top: min(box.top, y),
      right: max(box.right, x),
      bottom: max(box.bottom, y),
    }
  }

  box
}

pub fn Turned.has_marks_too_close(self) -> Bool { 4 * @span <= @width() }
