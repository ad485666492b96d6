import ../helpers/lines { at, line }

test "strokes that cross are cut where they do" {
  expect weave([line([(0, 500), (4000, 500)]), line([(1000, 0), (1000, 900)])]) == [
    line([(0, 500), (1000, 500)]),
    line([(1000, 500), (4000, 500)]),
    line([(1000, 500), (1000, 0)]),
    line([(1000, 500), (1000, 900)]),
  ]
}

test "a stroke that all but touches another meets it, and one that's further off doesn't" {
  bar = line([(0, 500), (4000, 500)])
  expect degrees(weave([bar, line([(1000, 504), (1000, 900)])])).get(at(1000, 504)) == 3
  expect weave([bar, line([(1000, 505), (1000, 900)])]).size == 2
}

test "strokes that meet end to end become one, whichever way they were drawn" {
  woven = weave([line([(0, 0), (900, 0)]), line([(900, 900), (902, 2)])])
  expect woven == [line([(0, 0), (900, 0), (900, 900)])]
}

test "a part that's drawn twice in the same place is kept once" {
  woven = weave([line([(0, 0), (2000, 0)]), line([(3000, 0), (1000, 0)])])
  expect woven == [line([(0, 0), (1000, 0), (2000, 0), (3000, 0)])]
}

test "a ring is kept, and a dot isn't" {
  ring = line([(0, 0), (900, 0), (900, 900), (0, 0)])
  expect weave([ring, line([(5000, 0), (5000, 0)])]) == [ring]
}

test "three strokes through one place meet at one point" {
  star = [line([(0, 0), (1001, 999)]), line([(0, 1000), (1000, 3)]), line([(498, 0), (505, 1000)])]
  expect degrees(weave(star)).values().sorted() == [1, 1, 1, 1, 1, 1, 6]
}
