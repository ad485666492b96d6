// The quilter's drawing, on a sheet of a fixed size. It's scaled for the quilt after it's cleaned.
import json { Json }
import vectors { vec2 }
import ../geometry/clipping { clipped }
import ../geometry/outline { Outline }
import ../geometry/point { Point, inch }
import ../geometry/segment { Segment, segments_of }
import ../geometry/stroke { Stroke }
import ../geometry/vector { Vector, nearest_point }

pub const sheet_width = 12 * inch
pub const sheet_height = 9 * inch
pub const sheet_size: Vector = vec2(F64(sheet_width), F64(sheet_height))
pub const sheet_center: Vector = sheet_size / 2.0

// These keep cleaning quick, and the drawing small enough to save.
const most_points = 20_000
const most_ink = 2000 * inch

// A point that's this close to the line between its neighbors adds nothing.
pub const flatness = 12.0
const longest_stretch = 200

pub type Sketch { pub readonly strokes: List<Stroke> = [] } where fits_on_sheet(strokes)
pub Sketch is Json

fn fits_on_sheet(strokes: [Stroke]) -> Bool {
  strokes.sum(stroke => stroke.points.size) <= most_points
    and strokes.sum(stroke => stroke.length()) <= most_ink
    and strokes.all(
      it => it.points.all(point => point.x <= sheet_width and point.y <= sheet_height)
    )
}

pub fn Sketch.blank() -> Sketch { Sketch {} }

// Returns none if the sheet can't hold that much.
pub fn Sketch.adding(self, strokes: [Stroke]) -> Sketch? {
  all = @strokes + strokes
  if fits_on_sheet(all) { Sketch { strokes: all } } else { none }
}

// Leaves out each stroke that an eraser of this radius touches as it's moved along a path.
pub fn Sketch.erasing(self, path: Segment, radius: F64) -> Sketch {
  is_clear = @strokes.map(stroke => segments_of(stroke).all(it => is_clear_of(it, path, radius)))
  var strokes = List<Stroke>()
  for i, stroke in @strokes {
    if is_clear[i] { strokes.push(stroke) }
  }

  Sketch { strokes }
}

fn is_clear_of(segment: Segment, path: Segment, radius: F64) -> Bool {
  segment.crossing(path) is none
    and min(segment.distance_to(path.from), segment.distance_to(path.to)) > radius
    and min(path.distance_to(segment.from), path.distance_to(segment.to)) > radius
}

// Scales line art to fill the sheet, apart from a margin.
pub fn centered_on_sheet(outlines: [Outline]) -> List<Outline> {
  usable = outlines.filter(outline => outline.size >= 2 and outline.all(it => it.is_finite()))
  var low = usable.first()?.first() else return []
  var high = low
  for outline in usable {
    for point in outline { (low, high) = (low.min(point), high.max(point)) }
  }

  room = sheet_size - F64(inch) / 2.0
  scale = min(room.x / (high.x - low.x), room.y / (high.y - low.y))
  if not scale.is_finite() { return [] }
  usable.map(outline => outline.map(point => (point - low.mix(high, 0.5)) * scale + sheet_center))
}

// Turns outlines into strokes where they lie. Any part that's off the sheet is cut away.
pub fn strokes_of(outlines: [Outline]) -> List<Stroke> {
  var strokes = List<Stroke>()
  for part in outlines.flat_map(parts_on_sheet) {
    points = simplified(part.map(nearest_point))
    if points.any(point => point != points[0]) { strokes.push(Stroke { points }) }
  }

  strokes
}

fn parts_on_sheet(outline: Outline) -> List<Outline> {
  var parts = List<Outline>()
  for i in 1..outline.size {
    (from, to) = clipped(outline[i - 1], outline[i], sheet_size) else continue
    if parts.last()?.last() != from { parts.push([from]) }
    parts[parts.size - 1].push(to)
  }

  parts
}

// A long line is simplified a stretch at a time, since a zigzag takes the square of its size.
fn simplified(points: [Point]) -> List<Point> {
  var kept: List<Point> = [points[0]]
  for start in 0..points.size - 1 by longest_stretch {
    keep_bends(points[start..min(start + longest_stretch + 1, points.size)], edit kept)
  }

  kept
}

// Douglas and Peucker's method, which keeps the point that's furthest off, and looks on each side.
fn keep_bends(points: [Point], edit kept: List<Point>) {
  chord = Segment { from: points[0], to: points[points.size - 1] }
  var furthest = 0, off = flatness
  for i in 1..points.size - 1 {
    distance = chord.distance_to(points[i])
    if distance > off { (furthest, off) = (i, distance) }
  }

  if furthest == 0 { return kept.push(chord.to) }
  keep_bends(points[..furthest + 1], edit kept)
  keep_bends(points[furthest..], edit kept)
}
