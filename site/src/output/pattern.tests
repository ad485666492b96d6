import vectors { vec2 }
import ../geometry/helpers { line }
import ../quilt { Layout }
import ../rules/design { Area }
import ./ink { Spot }

test "a design is centered on the fewest sheets that leave a margin" {
  expect Tiling(Bounds { left: 0, top: 0, right: 60_000, bottom: 80_000 }).count() == 1
  tiles = Tiling(Bounds { left: 10_000, top: 0, right: 70_002, bottom: 100_000 }).tiles()
  expect tiles == [
    Tile { name: "A1", left: -29_999, top: -40_000 },
    Tile { name: "B1", left: 40_001, top: -40_000 },
    Tile { name: "A2", left: -29_999, top: 50_000 },
    Tile { name: "B2", left: 40_001, top: 50_000 },
  ]
}

test "a blot is whole if any one sheet shows all of it" {
  tiling = Tiling { left: 0, top: 0, columns: 2, rows: 2 }
  for (x, y, is_whole) in [
    (250, 0, true), (249, 0, false), (69_750, 0, true), (70_000, 0, false), (70_250, 0, true),
    (139_750, 0, true), (139_751, 0, false), (9000, 90_000, true), (9000, 180_551, false),
  ] {
    expect tiling.has_whole(ink.box(Spot { x, y }, 1500, 700)) == is_whole
  }
}

test "signs follow the needle, down a retraced stem and back up its other side" {
  tee = [line([(0, 0), (4, 0)]), line([(4, 0), (7, 0)]), line([(4, 0), (4, 2)])]
  plan =
    Layout(tee, Area { width: 70_000, height: 20_000 }, 70_000).plan(none, :left_to_right, 3000)
  signs = signs_for(plan else panic("it's a small design"), 30_000)
  expect signs.map(sign => (sign.number, sign.label_position())) == [
    (1, vec2(10_000.0, 1900.0)),
    (2, vec2(30_000.0, 1900.0)),
    (3, vec2(38_100.0, 10_000.0)),
    (4, vec2(41_900.0, 10_000.0)),
    (5, vec2(55_000.0, 1900.0)),
  ]

  expect arrows(signs[..1]) == "M9100 700L10900 700L10300 1100"
}
