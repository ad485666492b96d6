import ../helpers/lines { at, line }

const bar = [(0, 5000), (9000, 5000)]

fn mend(strokes: [Stroke], gap: Int) -> Mended { close_gaps(weave(strokes), gap) }

test "two ends meet halfway, but only if the gap is small enough" {
  strokes = [line(bar), line([(9400, 5300), (15_000, 5300)])]
  expect mend(strokes, 499).strokes.size == 2
  mended = mend(strokes, 500)
  expect mended.strokes.size == 1 and mended.strokes[0].points.has(at(9200, 5150))
  expect mended.bridges.size == 1
}

test "an end that stops short of a line is carried on to it" {
  mended = mend([line(bar), line([(3000, 0), (3000, 4600)])], 500)
  expect mended.bridges == [[line([(3000, 4600), (3000, 5000)])]]
  expect degrees(mended.strokes).get(at(3000, 5000)) == 3
}

test "an end that runs a little past a line is trimmed, and one that runs further isn't" {
  mended = mend([line(bar), line([(3000, 0), (3000, 5500)]), line([(6000, 0), (6000, 5501)])], 500)
  expect mended.overshoots == [line([(3000, 5000), (3000, 5500)])] and mended.bridges.is_empty()
  expect degrees(mended.strokes).get(at(6000, 5000)) == 4
}

test "two ends that stop short of the same line meet on it" {
  mended = mend([line(bar), line([(0, 0), (2900, 4700)]), line([(6000, 0), (3100, 4700)])], 500)
  expect degrees(mended.strokes).get(at(3000, 5000)) == 4 and mended.strokes.size == 4
}

test "a ring that isn't quite closed is closed" {
  ring = mend([line([(300, 0), (5000, 0), (5000, 5000), (0, 5000), (0, 300)])], 500).strokes
  expect ring.size == 1 and ring[0].start() == ring[0].end()
}

test "a short stroke isn't joined to itself, or to the line that it comes from" {
  expect mend([line([(0, 0), (100, 0), (300, 50)])], 500).bridges.is_empty()
  expect mend([line(bar), line([(3000, 5000), (3400, 5400)])], 500).bridges.is_empty()
}

test "two closed shapes that nearly touch get one bridge, where they're closest" {
  left = line([(0, 0), (5000, 0), (5000, 5000), (0, 0)])
  right = line([(5400, 1000), (9000, 0), (5200, 3000), (5400, 1000)])
  expect mend([left, right], 500).bridges == [[line([(5200, 3000), (5000, 3000)])]]
  expect mend([left, right], 199).bridges.is_empty()
}

test "an end that's alongside a line is joined to it only if it's within half the gap" {
  beside = [line(bar), line([(4000, 0), (4000, 4700), (6000, 4700)])]
  expect mend(beside, 599).bridges == [[line([(4000, 4700), (4000, 5000)])]]
  expect mend(beside, 600).bridges == [[line([(6000, 4700), (6000, 5000)])]]
}
