import ../geometry/bounds
import ../geometry/stroke { Stroke }
import ../helpers/lines { apart, at, line }
import ../quilt { Layout }
import ../rules/design { Area }
import ./sign { arrows }

// The strokes have to begin at the top left corner, and then keep their size.
fn signage_for(strokes: [Stroke], spacing: Int = 40_000, stitch: Int = 3000) -> Signage {
  box = bounds.of(strokes)
  area = Area { width: max(box.width(), inch), height: max(box.height(), inch) }
  layout = Layout(strokes, area, box.longer_side())
  plan = layout.plan(none, :left_to_right, stitch) else panic("it's a small design")
  Signage(plan, Tiling(box), spacing)
}

fn numbers_at(signage: Signage) -> List<(Int, Int)> {
  signage.signs.map(sign => (sign.number.from.x, sign.number.from.y))
}

test "signs follow the needle, down a retraced stem and back up its other side" {
  tee = [
    line([(0, 0), (40_000, 0)]),
    line([(40_000, 0), (70_000, 0)]),
    line([(40_000, 0), (40_000, 20_000)]),
  ]

  signage = signage_for(tee, spacing: 30_000)
  expect numbers_at(signage)
    == [(10_000, 1900), (30_000, 1900), (38_415, 10_000), (41_585, 10_000), (55_000, 1900)]
  expect arrows(signage.signs[..1]) == "M9100 700L10900 700L10300 1100"
}

test "a line with close neighbors on both sides loses its number, and the rest keep theirs" {
  rows = [0, 2000, 4000, 10_000].map(y => line([(0, y), (30_000, y)]))
  signage = signage_for(rows)
  expect numbers_at(signage).map(place => place.1).sorted() == [-1900, 5900, 11_900]
  expect signage.signs_left_out == 1
}

test "a loop that's shorter than one stitch is sewn round, so it has a number too" {
  ring = line([(0, 10_000), (0, 8000), (2000, 8000), (2000, 10_000), (0, 10_000)])
  signage = signage_for([line([(0, 0), (30_000, 0)]), ring], stitch: inch)
  expect signage.signs.size == 2 and signage.signs_left_out == 0
}

test "a knot of tiny stitches has no direction, so its number is left out" {
  knot = line(List.filled_by(61, i => (100 * (i % 2), 8000 + 100 * (i / 2 % 2))))
  signage = signage_for([line([(0, 0), (30_000, 0)]), knot], stitch: inch)
  expect signage.signs.size == 1 and signage.signs_left_out == 1
}

test "a number keeps off a jump if it can, but isn't left out because of one" {
  // The jump from the end of the first line to the start of the second goes through the usual
  // place for number 1, and only passes below it to the left of 10,022.
  lines = [line([(0, 0), (30_000, 0)]), line([(1000, 4000), (31_000, 14_000)])]
  (x, y) = numbers_at(signage_for(lines))[0]
  expect y == 1900 and 9500 < x <= 10_022

  // The middle line has room only below, where the jump runs all along it.
  crowded = [
    line([(0, 0), (200_000, 0)]),
    line([(1000, 1500), (200_000, 1500)]),
    line([(2000, 5500), (200_000, 30_000)]),
  ]
  expect signage_for(crowded).signs_left_out == 0
}

test "a sign fits beside a stitch of any slope" (x: u16, y: u16, side: Side, number: u16) {
  start = Step { move: :jump, to: at(30_000, 30_000) }
  steps = [start, Step { move: :stitch, to: at(x, y) }]
  sign = sign_at(steps, Place { step: 1, part: 0 }, side, number)
  expect (sign is none) == (apart(start.to, at(x, y)) <= 149.0)
}
