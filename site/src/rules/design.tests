import ../helpers/lines { line }

const area = Area { width: 200_000, height: 100_000 }

test "the longer side gets the chosen size, and the design is centered" {
  design = Design([line([(10, 10), (50, 10)]), line([(20, 30), (50, 10)])], area, 80_000)
  expect design.strokes
    == [line([(60_000, 30_000), (140_000, 30_000)]), line([(80_000, 70_000), (140_000, 30_000)])]
}

test "a design that's too tall or too wide is shrunk without being squashed" {
  tall = Design([line([(0, 0), (10, 40)])], area, 150_000)
  expect tall.strokes == [line([(87_500, 0), (112_500, 100_000)])]
  wide = Design([line([(0, 0), (40, 10)])], area, 900_000)
  expect wide.strokes == [line([(0, 25_000), (200_000, 75_000)])]
}

test "a line with no width can be placed, and a dot or an empty drawing has nothing to sew" {
  upright = Design([line([(7, 0), (7, 40)])], area, 50_000)
  expect upright.strokes == [line([(100_000, 25_000), (100_000, 75_000)])]
  expect Design([line([(7, 7), (7, 7)])], area, 50_000).strokes.is_empty()
  expect Design([], area, 50_000).strokes.is_empty()
}

test "a stroke that shrinks to a dot is left out, and its neighbors meet there" {
  parts = [line([(0, 0), (600, 0)]), line([(600, 0), (605, 0)]), line([(605, 0), (120_000, 0)])]
  expect Design(parts, area, 10_000).strokes
    == [line([(95_000, 50_000), (95_050, 50_000)]), line([(95_050, 50_000), (105_000, 50_000)])]
}
