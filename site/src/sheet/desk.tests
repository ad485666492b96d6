import ../helpers/lines { at, line }

test "a drawing that was saved by itself opens, with none kept" (points: [(u16, u16)]) {
  strokes = points.map(((x, y)) => line([(0, 0), (Int(x), Int(y))]))
  drawing = Sketch.blank().adding(strokes) else panic("a few strokes fit")
  expect json.try_decode<Desk>(json.encode(drawing)) == Desk(drawing)
  expect json.encode(Desk(drawing)) == json.encode(drawing)
}

test "a saved drawing has to fit the sheet, whether it's on it or kept" {
  (y, fits) = each((90_000, true), (90_001, false))
  drawing = `{"strokes":[{"points":[{"x":0,"y":0},{"x":9,"y":` + "{y}}]}]}"
  expect (json.try_decode<Desk>(drawing) is not none) == fits
  expect (json.try_decode<Desk>(`{"kept":` + drawing + "}") is not none) == fits
}

test "no sample is mine, even after it's been saved, until it's changed" {
  saved = json.decode<Sketch>(json.encode(each(Sample.all).sketch()))
  expect not is_mine(saved) and not is_mine(Sketch.blank())
  expect is_mine(Sketch.blank().adding(saved.strokes[1..]) else panic("fewer strokes fit"))
}

test "the marks are saved with the drawing" {
  var desk = Desk(Sample.fern.sketch())
  desk.move_marks(none, at(7, 9))
  expect json.try_decode<Desk>(json.encode(desk)) == desk
}
