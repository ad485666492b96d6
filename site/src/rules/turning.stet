// A motif's entry and exit, and the turn that makes them level.
import ../geometry/point { Point }
import ../geometry/stroke { Stroke }

pub data Marks { entry: Point, exit: Point }

// Where a point is once the motif has been turned about its entry. Both are multiplied by the
// distance between the marks, which keeps them whole, so the turn is exact.
pub fn Marks.along(self, point: Point) -> Int {
  (point.x - @entry.x) * (@exit.x - @entry.x) + (point.y - @entry.y) * (@exit.y - @entry.y)
}

pub fn Marks.below(self, point: Point) -> Int {
  (point.y - @entry.y) * (@exit.x - @entry.x) - (point.x - @entry.x) * (@exit.y - @entry.y)
}

// The entry goes to (0, 0), and the exit is level with it, on its right.
pub proof fn makes_marks_level(marks: Marks) {
  claim marks.along(marks.entry) == marks.below(marks.entry) == marks.below(marks.exit) == 0
  claim marks.entry == marks.exit or marks.along(marks.exit) > 0
}

// Every length is multiplied alike, so nothing is skewed. Every area is too, so nothing is
// mirrored.
pub proof fn keeps_shape(marks: Marks, a: Point, b: Point, c: Point) {
  spec span = marks.along(marks.exit)
  spec x = marks.along(b) - marks.along(a)
  spec y = marks.below(b) - marks.below(a)
  claim x * x + y * y == span * ((b.x - a.x) * (b.x - a.x) + (b.y - a.y) * (b.y - a.y))
  claim x * (marks.below(c) - marks.below(a)) - y * (marks.along(c) - marks.along(a))
    == span * ((b.x - a.x) * (c.y - a.y) - (b.y - a.y) * (c.x - a.x))
}

// The box round a turned motif and its marks. The entry is at (0, 0), and the exit at (span, 0).
pub data Turned { span: Int, left: Int, top: Int, right: Int, bottom: Int }
  where left <= 0 <= span <= right and top <= 0 <= bottom

pub fn Turned.width(self) -> Int { @right - @left }
pub fn Turned.height(self) -> Int { @bottom - @top }

pub spec fn Turned.has(self, marks: Marks, point: Point) -> Bool {
  @left <= marks.along(point) <= @right and @top <= marks.below(point) <= @bottom
}

// Whether each side has a mark or one of the points on it.
spec fn is_touched(box: Turned, marks: Marks, points: [Point]) -> Bool {
  (box.left == 0 or any point in points { marks.along(point) == box.left })
    and (box.top == 0 or any point in points { marks.below(point) == box.top })
    and (box.right == box.span or any point in points { marks.along(point) == box.right })
    and (box.bottom == 0 or any point in points { marks.below(point) == box.bottom })
}

pub fn turned(strokes: [Stroke], marks: Marks) -> Turned {
  claim result.span == marks.along(marks.exit)
  claim every stroke in strokes {
    every point in stroke.points { result.has(marks, point) }
  }

  claim is_touched(result, marks, strokes.flat_map(stroke => stroke.points))

  box_round(strokes.flat_map(stroke => copy stroke.points), marks)
}

fn box_round(points: [Point], marks: Marks) -> Turned {
  claim result.span == marks.along(marks.exit) and is_touched(result, marks, points)
  claim every point in points { result.has(marks, point) }

  span = marks.along(marks.exit)
  var box = Turned { span, left: 0, top: 0, right: span, bottom: 0 }
  for point in points {
    (x, y) = (marks.along(point), marks.below(point))
    box = Turned {
      span,
      left: min(box.left, x),
      top: min(box.top, y),
      right: max(box.right, x),
      bottom: max(box.bottom, y),
    }
  }

  box
}

pub fn Turned.has_marks_too_close(self) -> Bool { 4 * @span <= @width() }
