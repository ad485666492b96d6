import ./point { Coordinate, Point }
import ./stroke { Stroke }

pub data Bounds { left: Coordinate, top: Coordinate, right: Coordinate, bottom: Coordinate }
  where left <= right and top <= bottom

pub fn Bounds.width(self) -> Int { @right - @left }
pub fn Bounds.height(self) -> Int { @bottom - @top }
pub fn Bounds.longer_side(self) -> Int { max(@width(), @height()) }

pub fn Bounds.has(self, point: Point) -> Bool {
  @left <= point.x <= @right and @top <= point.y <= @bottom
}

// The smallest box round the strokes. If there are none, it's a dot at the origin.
pub fn of(strokes: [Stroke]) -> Bounds {
  claim every stroke in strokes {
    every point in stroke.points { result.has(point) }
  }

  claim strokes.is_empty() or is_touched(result, strokes.flat_map(stroke => stroke.points))

  first = strokes.first()?.start() else Point { x: 0, y: 0 }
  var box = Bounds { left: first.x, top: first.y, right: first.x, bottom: first.y }
  for stroke in strokes { box = box.around(stroke.points) }
  box
}

// Whether each side has one of the points on it.
spec fn is_touched(box: Bounds, points: [Point]) -> Bool {
  (any point in points { point.x == box.left })
    and (any point in points { point.y == box.top })
    and (any point in points { point.x == box.right })
    and (any point in points { point.y == box.bottom })
}

fn Bounds.around(self, points: [Point]) -> Bounds {
  claim every point in points { result.has(point) }
  claim result.left <= @left and result.top <= @top
  claim result.right >= @right and result.bottom >= @bottom

  var box = self
  for point in points {
    box = Bounds {
      left: min(box.left, point.x),
      top: min(box.top, point.y),
      right: max(box.right, point.x),
      bottom: max(box.bottom, point.y),
    }
  }

  box
}
