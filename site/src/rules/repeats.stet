// Scaling a turned motif, and repeating it along a row in the machine's working area.
import ../geometry/point { Point, inch }
import ../geometry/stroke { Stroke }
import ./design { Area, Design, Side }
import ./shifts { is_moved, moved }
import ./turning { Marks, Turned, turned }

// A row may fall this far short, if that saves a repeat. Otherwise a motif that fits exactly could
// need one more, just for having been rounded onto the sheet.
const leeway = inch / 200

// The pitch is how far it is from each entry to the next. It's whole, so repeats are exact copies.
pub data Fit { count: Int, pitch: Int } where count >= 1 and pitch >= 1

pub type Repeats { pub readonly first: Design, pub readonly entry: Point, pub readonly fit: Fit }
  // The last repeat is in the area too.
  claim @entry.x + @fit.count * @fit.pitch <= @first.area.width
  claim every stroke in @first.strokes {
    every point in stroke.points { point.x + (@fit.count - 1) * @fit.pitch <= @first.area.width }
  }

// The first repeat's entry is number 0, and the last one's exit is number `count`.
pub fn Repeats.mark(self, number: Int) -> Point {
  require 0 <= number <= @fit.count
  claim result.x == @entry.x + number * @fit.pitch and result.y == @entry.y

  @entry.moved(number * @fit.pitch)
}

// It's none if the marks are too close, or would be sewn at one point.
pub fn Repeats.new(
  strokes: [Stroke],
  marks: Marks,
  area: Area,
  length: Side,
  height: Side,
) -> Repeats? {
  spec motif = turned(strokes, marks)
  claim if 4 * motif.span <= motif.width() { result is none }
  claim if result is none {
    4 * motif.span <= motif.width() or motif.height() > inch / 2 * motif.span
  }

  claim if result is some(row) {
    is_best_fit(row.fit, motif, min(length, area.width), min(height, area.height))
      and is_centered(row.entry, row.fit, motif, area)
      and row.first.area == area
      and row.first.strokes
        == placed(strokes, marks, motif, row.fit, row.entry, area).filter(it => not it.is_dot())
  }

  box = turned(strokes, marks)
  if box.has_marks_too_close() { return none }
  fit = try fit_for(box, min(length, area.width), min(height, area.height))
  entry = entry_for(box, fit, area)
  var first = placed(strokes, marks, box, fit, entry, area)
  first.retain(stroke => not stroke.is_dot())
  Repeats { first: Design.of(area, first), entry, fit }
}

// How long a row of this many is, overhangs included, before it's scaled.
spec fn row_length(box: Turned, count: Int) -> Int { (count - 1) * box.span + box.width() }

spec fn is_within(fit: Fit, box: Turned, length: Int, height: Int) -> Bool {
  row_length(box, fit.count) * fit.pitch <= length * box.span
    and box.height() * fit.pitch <= height * box.span
}

// The row is within the length and the height. It has the length, to within the leeway and a unit
// of pitch. With one repeat fewer, a row of that length would be too high.
spec fn is_best_fit(fit: Fit, box: Turned, length: Int, height: Int) -> Bool {
  is_within(fit, box, length, height)
    and row_length(box, fit.count) * (fit.pitch + 1) > (length - leeway) * box.span
    and (fit.count == 1 or box.height() * length > height * row_length(box, fit.count - 1))
}

fn fit_for(box: Turned, length: Side, height: Side) -> Fit? {
  proved require box.width() < 4 * box.span
  claim if result is some(fit) {
    is_best_fit(fit, box, length, height)
  } else {
    box.height() > inch / 2 * box.span
  }

  // The repeats that it takes to reach the length, if they're as high as they may be.
  still_to_go = (length - leeway) * box.height() - height * box.width()
  count = 1 + max(still_to_go, 0).ceil_div(height * box.span)
  var pitch = length * box.span / ((count - 1) * box.span + box.width())
  if pitch * box.height() > height * box.span { pitch = height * box.span / box.height() }
  proof reaches(row_length(box, count), box.height(), pitch + 1, box.span, length - leeway, height)
  if pitch == 0 { none } else { Fit { count, pitch } }
}

// If a row reaches its length at the full height, it does at any greater.
proof fn reaches(long: Int, high: Int, pitch: Int, span: Int, length: Int, height: Int) {
  require long > 0 and high >= 0 and pitch > 0 and span > 0 and height * long >= length * high
  claim if pitch * high > height * span { long * pitch > length * span }
}

fn scaled(turned: Int, box: Turned, fit: Fit) -> Int {
  proved require box.span > 0
  claim result == on_quilt(turned, box, fit)

  (turned * fit.pitch).floor_div(box.span)
}

spec fn on_quilt(turned: Int, box: Turned, fit: Fit) -> Int {
  require box.span > 0

  (turned * fit.pitch).floor_div(box.span)
}

proof fn keeps_order(low: Int, high: Int, box: Turned, fit: Fit) {
  require low <= high and box.span > 0
  claim on_quilt(low, box, fit) <= on_quilt(high, box, fit)
}

// Whether the row's margins are equal each way, to within a unit, and none is less than nothing.
spec fn is_centered(entry: Point, fit: Fit, box: Turned, area: Area) -> Bool {
  if box.span == 0 { return false }
  (left, top) = (entry.x + on_quilt(box.left, box, fit), entry.y + on_quilt(box.top, box, fit))
  right = area.width - entry.x - (fit.count - 1) * fit.pitch - on_quilt(box.right, box, fit)
  bottom = area.height - entry.y - on_quilt(box.bottom, box, fit)
  0 <= left <= right <= left + 1 and 0 <= top <= bottom <= top + 1
}

fn entry_for(box: Turned, fit: Fit, area: Area) -> Point {
  proved require box.span > 0 and is_within(fit, box, area.width, area.height)
  claim is_centered(result, fit, box, area) and result.x + fit.count * fit.pitch <= area.width

  right = (fit.count - 1) * fit.pitch + scaled(box.right, box, fit)
  Point {
    x: centered(scaled(box.left, box, fit), right, area.width),
    y: centered(scaled(box.top, box, fit), scaled(box.bottom, box, fit), area.height),
  }
}

// Where 0 goes when all from `low` to `high` is centered in `room`.
fn centered(low: Int, high: Int, room: Int) -> Int { (room - (high - low)) / 2 - low }

// The first repeat's strokes.
fn placed(
  strokes: [Stroke],
  marks: Marks,
  box: Turned,
  fit: Fit,
  entry: Point,
  area: Area,
) -> List<Stroke> {
  proved require is_centered(entry, fit, box, area)
  proved require every stroke in strokes {
    every point in stroke.points { box.has(marks, point) }
  }

  claim result.size == strokes.size
  claim every i, stroke in strokes {
    result[i].points.size == stroke.points.size and every k, point in stroke.points {
      is_place_of(result[i].points[k], point, marks, box, fit, entry)
    }
  }

  claim every stroke in result {
    every point in stroke.points { fits_in_row(point, fit, area) }
  }

  strokes.map(stroke => Stroke {
    points: stroke.points.map(point => place_of(point, marks, box, fit, entry, area)),
  })
}

// One scale takes each turned point to its place, rounded down. So the exit is a pitch from the
// entry, and points that were the same still are.
spec fn is_place_of(
  sewn: Point,
  drawn: Point,
  marks: Marks,
  box: Turned,
  fit: Fit,
  entry: Point,
) -> Bool {
  0 <= marks.along(drawn) * fit.pitch - (sewn.x - entry.x) * box.span < box.span
    and 0 <= marks.below(drawn) * fit.pitch - (sewn.y - entry.y) * box.span < box.span
}

spec fn fits_in_row(point: Point, fit: Fit, area: Area) -> Bool {
  area.has(point) and point.x + (fit.count - 1) * fit.pitch <= area.width
}

fn place_of(point: Point, marks: Marks, box: Turned, fit: Fit, entry: Point, area: Area) -> Point {
  proved require is_centered(entry, fit, box, area) and box.has(marks, point)
  claim is_place_of(result, point, marks, box, fit, entry) and fits_in_row(result, fit, area)

  proof keeps_order(marks.along(point), box.right, box, fit)
  proof keeps_order(marks.below(point), box.bottom, box, fit)
  Point {
    x: entry.x + scaled(marks.along(point), box, fit),
    y: entry.y + scaled(marks.below(point), box, fit),
  }
}

// Every repeat's strokes, with the first repeat's first.
pub fn Repeats.whole(self) -> Design {
  spec in_each = @first.strokes.size
  claim result.area == @first.area and result.strokes.size == @fit.count * in_each
  claim every i, stroke in result.strokes {
    is_moved(stroke.points, @first.strokes[i % in_each].points, i / in_each * @fit.pitch)
  }

  size = @first.strokes.size
  strokes = List.filled_by(@fit.count * size, i => Stroke {
    points: moved(@first.strokes[i % size].points, i / size * @fit.pitch),
  })

  prove every i, stroke in strokes { not stroke.is_dot() } by {
    shifts.keeps_reach(stroke, @first.strokes[i % size], i / size * @fit.pitch)
  }

  Design.of(@first.area, strokes)
}
