import ../helpers/lines { apart, at, line }

test "a straight stroke gets the fewest equal stitches that fit" {
  holes = holes_along(line([(0, 50), (3000, 50)]), 900)
  expect holes == [at(0, 50), at(750, 50), at(1500, 50), at(2250, 50), at(3000, 50)]
}

test "stitches are spaced along the stroke, whatever points it's drawn through" {
  holes = holes_along(line([(0, 0), (100, 0), (100, 0), (1000, 0), (1000, 1400)]), 900)
  expect holes == [at(0, 0), at(800, 0), at(1000, 600), at(1000, 1400)]
}

test "a stroke that's shorter than a stitch is one stitch" {
  expect holes_along(line([(0, 0), (30, 40)]), 900) == [at(0, 0), at(30, 40)]
  expect holes_along(line([(5, 5), (5, 6)]), 900) == [at(5, 5), at(5, 6)]
}

test "a loop that's shorter than a stitch is still gone round, and so is one that's nearly closed" {
  square = [(0, 0), (100, 0), (100, 100), (0, 100)]
  expect holes_along(line(square + [(0, 0)]), 900) == [at(0, 0), at(100, 33), at(34, 100), at(0, 0)]
  expect holes_along(line(square + [(0, 10)]), 900)
    == [at(0, 0), at(100, 30), at(40, 100), at(0, 10)]
}

test "where a stroke doubles back to the hole that it has just made, there's no stitch in place" {
  expect holes_along(line([(0, 0), (1200, 0), (0, 0)]), 900) == [at(0, 0), at(800, 0), at(0, 0)]
}

test "the stitches of a slanting line are all but equal" (x: u16, y: u16, longest: StitchLength) {
  holes = holes_along(line([(70_000, 0), (x, y)]), longest)
  each_one = apart(at(70_000, 0), at(x, y)) / F64(holes.size - 1)
  expect holes.size == 2 or each_one > F64(longest - 5) / 2.0
  for i in 1..holes.size { expect apart(holes[i - 1], holes[i]).is_near(each_one, 3.0) }
}
