import random
import ../geometry/bounds
import ../helpers/lines { apart, at, line }
import ../helpers/tangles { tangle }

const area = Area { width: 70 * inch, height: 15 * inch }

// Its marks are its ends.
fn row_of(points: [(Int, Int)], length: Side, height: Side) -> Repeats {
  stroke = line(points)
  Repeats([stroke], Marks { entry: stroke.start(), exit: stroke.end() }, area, length, height)
    else panic("the marks are far apart")
}

test "a peak makes the same row, however it's tilted" {
  peak = each(
    [(0, 400), (300, 0), (600, 400)],
    [(0, 468), (176, 0), (576, 300)],
    [(600, 0), (300, 400), (0, 0)],
  )
  row = row_of(peak, 60 * inch, 42_000)
  expect row.fit == Fit { count: 10, pitch: 60_000 }
  expect row.first.strokes == [line([(50_000, 95_000), (80_000, 55_000), (110_000, 95_000)])]
  expect row.whole().strokes[9] == line([(590_000, 95_000), (620_000, 55_000), (650_000, 95_000)])
  expect (row.mark(0), row.mark(10)) == (at(50_000, 95_000), at(650_000, 95_000))
}

test "rounding on the sheet doesn't cost a repeat, but a lower row does" {
  peak = [(0, 76_667), (57_500, 0), (115_000, 76_667)]
  expect row_of(peak, 60 * inch, 40_000).fit == Fit { count: 10, pitch: 59_999 }
  expect row_of(peak, 60 * inch, 39_990).fit.count == 11
}

test "a straight line is one repeat, and a row is cut down to the area" {
  row = row_of([(0, 0), (30, 40)], 200 * inch, inch)
  expect row.whole().strokes == [line([(0, 75_000), (700_000, 75_000)])]
  expect row_of([(0, 9), (1, 0), (2, 9)], 70 * inch, 200 * inch).fit.count == 21
}

test "the marks have to be more than a quarter of the turned motif's width apart" {
  (exit, is_far_enough) = each((0, false), (25, false), (26, true))
  marks = Marks { entry: at(0, 0), exit: at(0, exit) }
  row = Repeats([line([(0, 0), (0, 100), (900, 100)])], marks, area, inch, inch)
  expect (row is not none) == is_far_enough
}

test "any row is the motif in proportion, centered, and as long and as few as may be" {
  for seed in 0..300 {
    var dice = random.new(seed)
    strokes = tangle(edit dice, 1 + dice.below(6), 9)
    marks = Marks { entry: strokes[0].start(), exit: strokes[0].end() }
    (length, height) = (inch + dice.below(69 * inch), inch + dice.below(14 * inch))
    row = Repeats(strokes, marks, area, length, height) else continue
    Fit { count, pitch } = row.fit
    scale = F64(pitch) / apart(marks.entry, marks.exit)
    for i, stroke in strokes {
      for k, point in stroke.points {
        sewn = row.first.strokes[i].points[k]
        expect (apart(sewn, row.mark(0)) - scale * apart(point, marks.entry)).abs() < 2.0
        expect (apart(sewn, row.mark(1)) - scale * apart(point, marks.exit)).abs() < 2.0
      }
    }

    box = bounds.of(row.whole().strokes)
    expect length - 50 - count - 5 <= box.width() <= length and box.height() <= height
    expect (box.left + box.right - area.width).abs() <= 1
    expect (box.top + box.bottom - area.height).abs() <= 1
    expect count == 1 or (box.height() + 2) * length > height * (box.width() - pitch - 2)
  }
}
