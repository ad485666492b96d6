import ../helpers/lines { at, line }

fn outline_through(points: [(F64, F64)]) -> Outline { points.map(((x, y)) => vec2(x, y)) }

test "line art is scaled to fill the sheet, whatever its units" {
  art = [
    outline_through([(-1.0, -1.0), (1.0, 1.0)]),
    outline_through([(0.0, 0.0), (F64.nan(), 0.0)]),
  ]
  expect strokes_of(centered_on_sheet(art)) == [line([(17_500, 2500), (102_500, 87_500)])]
  expect centered_on_sheet([outline_through([(3.0, 3.0), (3.0, 3.0)])]).is_empty()
}

test "a line that leaves the sheet and comes back is two strokes" {
  wandering = outline_through([(1000.0, 0.0), (-1000.0, 2000.0), (1000.0, 4000.0)])
  expect strokes_of([wandering]) == [line([(1000, 0), (0, 1000)]), line([(0, 3000), (1000, 4000)])]
}

test "points that add nothing are dropped, and so is a dot" {
  bent =
    outline_through([(0.0, 0.0), (500.0, 5.0), (1000.0, 0.0), (1000.0, 900.0), (1000.0, 400.0)])
  expect strokes_of([bent]) == [line([(0, 0), (1000, 0), (1000, 900), (1000, 400)])]
  expect strokes_of([outline_through([(5.0, 5.0), (5.0, 5.0)])]).is_empty()
}

test "a quick sweep of the eraser takes the strokes that it passes over" {
  (near, far) = (line([(5000, 0), (5000, 9000)]), line([(20_000, 0), (20_000, 9000)]))
  sketch = Sketch.blank().adding([near, far]) else panic("two strokes fit")
  expect sketch.erasing(Segment { from: at(0, 4000), to: at(19_000, 4000) }, 500.0).strokes == [far]
}

test "the sheet refuses more than it can hold, even from storage" {
  expect Sketch.blank().adding(List.filled(200, line([(0, 0), (100_000, 0)]))) is not none
  expect Sketch.blank().adding(List.filled(201, line([(0, 0), (100_000, 0)]))) is none
  expect json.try_decode<Sketch>(`{"strokes":[{"points":[{"x":0,"y":0},{"x":9,"y":90001}]}]}`)
    is none
}

test "a very long zigzag is found to be too much, without taking minutes over it" {
  zigzag: Outline = List.filled_by(100_000, i => vec2(F64(i), F64(i % 2) * 90_000.0))
  expect Sketch.blank().adding(strokes_of([zigzag])) is none
}
