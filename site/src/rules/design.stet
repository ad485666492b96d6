// Scaling the cleaned strokes, and placing them in the machine's working area.
import json { Json }
import ../geometry/bounds { Bounds }
import ../geometry/point { Point, farthest, inch }
import ../geometry/stroke { Stroke }

pub type Side = Int where inch <= it <= farthest

// What the needle can reach, with (0, 0) at the top left.
pub data Area { width: Side, height: Side }
pub Area is Json

pub fn Area.has(self, point: Point) -> Bool { point.x <= @width and point.y <= @height }

// The cleaned strokes at the size that they'll be sewn.
pub type Design { pub readonly area: Area, pub readonly strokes: List<Stroke> }
  claim every stroke in @strokes {
    every point in stroke.points { @area.has(point) }
  }

// Centers the strokes in the area, with their longer side `size` long, or as near to that as fits.
pub fn Design.new(strokes: [Stroke], area: Area, size: Side) -> Design {
  claim result.area == area and result.strokes.size == strokes.size

  box = bounds.of(strokes)
  scale = scale_for(box, area, size)
  Design { area, strokes: strokes.map(stroke => placed(stroke, box, scale, area)) }
}

data Scale { times: Int, over: Int } where times > 0 and over > 0

spec fn fits(box: Bounds, scale: Scale, area: Area) -> Bool {
  box.width() * scale.times <= area.width * scale.over
    and box.height() * scale.times <= area.height * scale.over
}

fn scale_for(box: Bounds, area: Area, size: Side) -> Scale {
  claim fits(box, result, area)

  var scale = Scale { times: size, over: max(box.longer_side(), 1) }
  if box.width() * scale.times > area.width * scale.over {
    scale = Scale { times: area.width, over: box.width() }
  }

  if box.height() * scale.times > area.height * scale.over {
    scale = Scale { times: area.height, over: box.height() }
  }

  scale
}

fn placed(stroke: Stroke, box: Bounds, scale: Scale, area: Area) -> Stroke {
  proved require fits(box, scale, area) and every point in stroke.points { box.has(point) }
  claim every point in result.points { area.has(point) }

  Stroke {
    points: stroke.points.map(point => Point {
      x: centered(point.x - box.left, box.width(), scale, area.width),
      y: centered(point.y - box.top, box.height(), scale, area.height),
    }),
  }
}

// Where `offset` goes when a design that's `extent` across is scaled, and centered in `room`.
fn centered(offset: Int, extent: Int, scale: Scale, room: Int) -> Int {
  proved require 0 <= offset <= extent and extent * scale.times <= room * scale.over
  claim 0 <= result <= room

  margin = (room - extent * scale.times / scale.over) / 2
  margin + offset * scale.times / scale.over
}
