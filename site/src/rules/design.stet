// Scaling the cleaned strokes, and placing them in the machine's working area.
import json { Json }
import ../geometry/bounds { Bounds }
import ../geometry/point { Point, farthest, inch }
import ../geometry/stroke { Stroke }

pub type Side = Int where inch <= it <= farthest

// What the needle can reach, with (0, 0) at the top left.
pub data Area { width: Side, height: Side }
pub Area is Json

pub fn Area.has(self, point: Point) -> Bool { point.x <= @width and point.y <= @height }

// The cleaned strokes at the size that they'll be sewn.
pub type Design { pub readonly area: Area, pub readonly strokes: List<Stroke> }
  claim every stroke in @strokes {
    every point in stroke.points { @area.has(point) }
  }
  claim every stroke in @strokes { not stroke.is_dot() }

// A stroke that shrinks to a dot is left out. It ends where it starts, so no other is cut off.
pub fn Design.new(cleaned: [Stroke], area: Area, size: Side) -> Design {
  claim result.area == area
  claim result.strokes == scaled(cleaned, area, size).filter(stroke => not stroke.is_dot())

  var strokes = scaled(cleaned, area, size)
  strokes.retain(stroke => not stroke.is_dot())
  Design { area, strokes }
}

// For strokes that are already in their places.
pub fn Design.of(area: Area, take strokes: List<Stroke>) -> Design {
  proved require every stroke in strokes {
    not stroke.is_dot() and every point in stroke.points { area.has(point) }
  }

  Design { area, strokes }
}

// Centers the strokes in the area, with their longer side `size` long, or as near to that as fits.
fn scaled(strokes: [Stroke], area: Area, size: Side) -> List<Stroke> {
  // Each stroke has just the points that it had, and one scale takes them all to their places.
  claim result.size == strokes.size
  claim every i, stroke in strokes {
    is_copy(result[i], stroke, bounds.of(strokes), scale_for(bounds.of(strokes), area, size), area)
  }

  // Rounding doesn't part strokes that met.
  claim every i, first in strokes {
    every j, second in strokes { keeps_meetings(result[i], result[j], first, second) }
  }

  claim every stroke in result {
    every point in stroke.points { area.has(point) }
  }

  box = bounds.of(strokes)
  scale = scale_for(box, area, size)
  strokes.map(stroke => placed(stroke, box, scale, area))
}

data Scale { times: Int, over: Int } where times > 0 and over > 0

spec fn is_copy(sewn: Stroke, drawn: Stroke, box: Bounds, scale: Scale, area: Area) -> Bool {
  sewn.points.size == drawn.points.size and every i, point in drawn.points {
    is_scaled(2 * sewn.points[i].x - area.width, 2 * point.x - box.left - box.right, scale)
      and is_scaled(2 * sewn.points[i].y - area.height, 2 * point.y - box.top - box.bottom, scale)
  }
}

// Both are measured from the middle, in half units. Rounding is out by less than three of those.
spec fn is_scaled(sewn: Int, drawn: Int, scale: Scale) -> Bool {
  (sewn * scale.over - drawn * scale.times).abs() < 3 * scale.over
}

spec fn keeps_meetings(a: Stroke, b: Stroke, drawn_a: Stroke, drawn_b: Stroke) -> Bool {
  every i, point in a.points {
    every j, other in b.points {
      drawn_a.points.get(i) != drawn_b.points.get(j) or point == other
    }
  }
}

spec fn fits(box: Bounds, scale: Scale, area: Area) -> Bool {
  box.width() * scale.times <= area.width * scale.over
    and box.height() * scale.times <= area.height * scale.over
}

fn scale_for(box: Bounds, area: Area, size: Side) -> Scale {
  claim fits(box, result, area)

  // It's never larger than was chosen, and only smaller if it then spans the area one way.
  spec width = box.right - box.left
  spec height = box.bottom - box.top
  claim max(width, height) * result.times <= size * result.over
  claim max(width, height) * result.times == size * result.over
    or width * result.times == area.width * result.over
    or height * result.times == area.height * result.over
    or width == height == 0

  var scale = Scale { times: size, over: max(box.longer_side(), 1) }
  if box.width() * scale.times > area.width * scale.over {
    scale = Scale { times: area.width, over: box.width() }
  }

  if box.height() * scale.times > area.height * scale.over {
    scale = Scale { times: area.height, over: box.height() }
  }

  scale
}

fn placed(stroke: Stroke, box: Bounds, scale: Scale, area: Area) -> Stroke {
  proved require fits(box, scale, area) and every point in stroke.points { box.has(point) }
  claim every point in result.points { area.has(point) }
  claim is_copy(result, stroke, box, scale, area)
  claim every i, point in stroke.points { result.points[i] == place_of(point, box, scale, area) }

  Stroke { points: stroke.points.map(point => place_of(point, box, scale, area)) }
}

fn place_of(point: Point, box: Bounds, scale: Scale, area: Area) -> Point {
  proved require fits(box, scale, area) and box.has(point)

  Point {
    x: centered(point.x - box.left, box.width(), scale, area.width),
    y: centered(point.y - box.top, box.height(), scale, area.height),
  }
}

// Where `offset` goes when a design that's `extent` across is scaled, and centered in `room`.
fn centered(offset: Int, extent: Int, scale: Scale, room: Int) -> Int {
  proved require 0 <= offset <= extent and extent * scale.times <= room * scale.over
  claim 0 <= result <= room and is_scaled(2 * result - room, 2 * offset - extent, scale)

  margin = (room - extent * scale.times / scale.over) / 2
  margin + offset * scale.times / scale.over
}
