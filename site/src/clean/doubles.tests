import ../helpers/lines { at, line }

const bar = [(0, 5000), (20_000, 5000)]

test "a stroke that's beside a longer one goes, whichever was drawn first and whichever way" {
  twin = line([(19_000, 5300), (1000, 5350)])
  expect remove_doubles([twin, line(bar)], 400) == Undoubled { kept: [line(bar)], removed: [twin] }
}

test "strokes that are further apart than the tolerance both stay" {
  strokes = [line(bar), line([(0, 5401), (19_000, 5401)])]
  expect remove_doubles(strokes, 400).kept == strokes
  expect remove_doubles(strokes, 401).kept == [line(bar)]
  expect remove_doubles([line(bar), line(bar)], 0).kept.size == 2
}

test "a stroke that branches off keeps its branch, which is joined to the line" {
  kept = remove_doubles([line(bar), line([(1000, 5200), (9000, 5200), (9000, 9000)])], 400).kept
  expect kept == [line(bar), line([(8100, 5000), (9000, 5200), (9000, 9000)])]
}

test "crossing a line, even at a narrow angle, or carrying on from it isn't doubling it" {
  strokes = [
    line(bar),
    line([(2000, 2000), (18_000, 8000)]),
    line([(20_000, 5000), (20_150, 5000)]),
  ]

  expect remove_doubles(strokes, 400).kept == strokes
}

test "a square that's drawn twice leaves no corners behind" {
  outer = line([(700, 700), (9300, 700), (9300, 9300), (700, 9300), (700, 700)])
  inner = line([(1000, 1000), (9000, 1000), (9000, 9000), (1000, 9000), (1000, 1000)])
  expect remove_doubles([inner, outer], 400).kept == [outer]
}

test "a stroke that goes back over itself is kept one way" {
  result = remove_doubles([line([(0, 5000), (20_000, 5000), (0, 5100)])], 400)
  expect result.kept.size == 1 and result.kept[0].start() == at(0, 5000)
  expect 20_000 <= result.kept[0].length() <= 22_000
}

test "a branch from right beside a line joins it at once, and doesn't run along it" {
  kept = remove_doubles([line(bar), line([(1000, 5020), (9000, 5020), (9000, 9000)])], 400).kept
  expect kept == [line(bar), line([(9000, 5000), (9000, 5020), (9000, 9000)])]
}

test "a short side that two shapes share is a double, if it's parallel" {
  for (tilt, doubles) in [(0, 1), (200, 0)] {
    cup = line([(4000, 9000), (4000, 5020), (6000, 5020 + tilt), (6000, 9000)])
    expect remove_doubles([line(bar), cup], 400).removed.size == doubles
  }
}

test "a box between two lines keeps both its ends, which double nothing" {
  rails = [line(bar), line([(0, 6500), (20_000, 6500)])]
  box = line([(5000, 5000), (9000, 5000), (9000, 6500), (5000, 6500), (5000, 5000)])
  ends = remove_doubles(rails + [box], 600).kept[2..].map(it => it.ends())
  expect ends == [(at(9000, 5000), at(9000, 6500)), (at(5000, 5000), at(5000, 6500))]
}

test "a merge doesn't cut across the corner that its twin turns" {
  bent = line([(0, 5000), (20_000, 5000), (20_000, 25_000)])
  branch = line([(19_100, 0), (19_100, 5000), (20_000, 5000), (20_000, 15_000)])
  expect remove_doubles([bent, branch], 600).kept[1].end() == at(19_100, 5000)
}
