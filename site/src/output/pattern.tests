import ./ink { Spot }

test "a design is centered on the fewest sheets that leave a margin" {
  expect Tiling(Bounds { left: 0, top: 0, right: 60_000, bottom: 80_000 }).count() == 1
  tiles = Tiling(Bounds { left: 10_000, top: 0, right: 70_002, bottom: 100_000 }).tiles()
  expect tiles == [
    Tile { name: "A1", left: -29_999, top: -40_000 },
    Tile { name: "B1", left: 40_001, top: -40_000 },
    Tile { name: "A2", left: -29_999, top: 50_000 },
    Tile { name: "B2", left: 40_001, top: 50_000 },
  ]
}

test "a blot is whole if any one sheet shows all of it" {
  tiling = Tiling { left: 0, top: 0, columns: 2, rows: 2 }
  for (x, y, is_whole) in [
    (250, 0, true), (249, 0, false), (69_750, 0, true), (70_000, 0, false), (70_250, 0, true),
    (139_750, 0, true), (139_751, 0, false), (9000, 90_000, true), (9000, 180_551, false),
  ] {
    expect tiling.has_whole(ink.box(Spot { x, y }, 1500, 700)) == is_whole
  }
}
