// Scaling a turned motif, and repeating it along a row in the machine's working area.
import ../geometry/point { Point, inch }
import ../geometry/stroke { Stroke }
import ./design { Area, Design, Side }
import ./turning { Marks, Turned, turned }

// A row may fall this far short, if that saves a repeat. Otherwise a motif that fits exactly could
// need one more, just for having been rounded onto the sheet.
const leeway = inch / 200

// The pitch is how far it is from each entry to the next. It's whole, so repeats are exact copies.
pub data Fit { count: Int, pitch: Int } where count >= 1 and pitch >= 1

pub type Repeats { pub readonly first: Design, pub readonly entry: Point, pub readonly fit: Fit }

// The first repeat's entry is number 0, and the last one's exit is number `count`.
pub fn Repeats.mark(self, number: Int) -> Point {
  require 0 <= number <= @fit.count

  @entry.moved(number * @fit.pitch)
}

// It's none if the marks are too close, or would be sewn at one point.
pub fn Repeats.new(
  strokes: [Stroke],
  marks: Marks,
  area: Area,
  length: Side,
  height: Side,
) -> Repeats? {
  box = turned(strokes, marks)
  if box.has_marks_too_close() { return none }
  fit = try fit_for(box, min(length, area.width), min(height, area.height))
  entry = Point {
    x: centered(
      scaled(box.left, box, fit),
      (fit.count - 1) * fit.pitch + scaled(box.right, box, fit),
      area.width,
    ),
    y: centered(scaled(box.top, box, fit), scaled(box.bottom, box, fit), area.height),
  }

  var placed = strokes.map(stroke => Stroke {
    points: stroke.points.map(point => Point {
      x: entry.x + scaled(marks.along(point), box, fit),
      y: entry.y + scaled(marks.below(point), box, fit),
    }),
  })

  placed.retain(stroke => not stroke.is_dot())
  Repeats { first: Design.of(area, placed), entry, fit }
}

fn fit_for(box: Turned, length: Side, height: Side) -> Fit? {
  // The repeats that it takes to reach the length, if they're as high as they may be.
  still_to_go = (length - leeway) * box.height() - height * box.width()
  count = 1 + max(still_to_go, 0).ceil_div(height * box.span)
  var pitch = length * box.span / ((count - 1) * box.span + box.width())
  if pitch * box.height() > height * box.span { pitch = height * box.span / box.height() }
  if pitch == 0 { none } else { Fit { count, pitch } }
}

fn scaled(turned: Int, box: Turned, fit: Fit) -> Int { (turned * fit.pitch).floor_div(box.span) }

// Where 0 goes when all from `low` to `high` is centered in `room`.
fn centered(low: Int, high: Int, room: Int) -> Int { (room - (high - low)) / 2 - low }

// Every repeat's strokes, with the first repeat's first.
pub fn Repeats.whole(self) -> Design {
  size = @first.strokes.size
  strokes = List.filled_by(@fit.count * size, i => Stroke {
    points: moved(@first.strokes[i % size].points, i / size * @fit.pitch),
  })

  Design.of(@first.area, strokes)
}

pub fn moved(points: [Point], rightward: Int) -> List<Point> {
  points.map(it => it.moved(rightward))
}
