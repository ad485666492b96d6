import math { tau }
import random
import ../geometry/outline { turn_of }
import ../geometry/segment { Segment }
import ../geometry/vector { nearest_point }
import ../helpers/cleaning { cleaned }
import ../helpers/lines { at, furthest_stray, line }
import ./weave { degrees }

test "a stroke is cut at its corners, but not at a gentle bend or a tremor" {
  bent = line([(0, 0), (5000, 0), (9000, 1000), (9000, 6000)])
  shaky = line([(0, 0), (5000, 0), (5000, 100), (9000, 100)])
  expect cleaned([bent], gap: 0, doubling: 0).map(it => it.end())
    == [at(9000, 1000), at(9000, 6000)]
  expect cleaned([shaky], gap: 0, doubling: 0).size == 1
}

test "three lines that cross at nearly the same place cross at one" {
  star = [
    line([(0, 5000), (10_000, 5000)]),
    line([(5000, 0), (5000, 10_000)]),
    line([(0, 10_150), (10_150, 0)]),
  ]

  expect degrees(cleaned(star, gap: 0, doubling: 0)).values().sorted() == [1, 1, 1, 1, 1, 1, 6]
}

test "a speck by itself is dropped" {
  expect cleaned([line([(0, 0), (100, 100)])], gap: 0, doubling: 0).is_empty()
  expect cleaned([], gap: 0, doubling: 0).is_empty()
}

test "a drawing that's too dense is refused" {
  var mesh = List<Stroke>()
  for i in 0..80 {
    mesh += [line([(0, i * 500), (40_000, i * 500)]), line([(i * 500, 0), (i * 500, 40_000)])]
  }

  expect clean(mesh, 0, 0) is none and clean(mesh[..60], 0, 0) is not none
}

fn scribble(edit dice: random.Rng) -> Stroke {
  var x = 5000 + dice.below(8000), y = 5000 + dice.below(8000), angle = dice.float() * 6.3
  var points = [(x, y)].map(it => it)
  for _ in 0..2 + dice.below(15) {
    angle += dice.float() * 1.6 - 0.8
    x = max(x + (angle.cos() * 900.0).to_int_clamped(), 0)
    y = max(y + (angle.sin() * 900.0).to_int_clamped(), 0)
    points.push((x, y))
  }

  line(points)
}

test "cleaning neither loses a line nor invents one, beyond its tolerances" {
  for seed in 0..200 {
    var dice = random.new(seed), drawing = List<Stroke>()
    for _ in 0..1 + dice.below(8) { drawing.push(scribble(edit dice)) }
    (gap, doubling) = (dice.below(3) * 400, dice.below(3) * 200)
    result = cleaned(drawing, gap, doubling)
    allowed = F64(gap + doubling * 3 / 2 + shortest_stroke)
    expect furthest_stray(result, drawing) <= allowed and furthest_stray(drawing, result) <= allowed
  }
}

test "a square whose sides stop short is sewn into all four of its corners" {
  sides = [
    line([(10_600, 10_000), (50_000, 10_000)]),
    line([(50_000, 10_600), (50_000, 50_000)]),
    line([(49_400, 50_000), (10_000, 50_000)]),
    line([(10_000, 49_400), (10_000, 10_000)]),
  ]

  expect cleaned(sides, gap: 1200, doubling: 0).map(it => it.start()).sorted_by(it => (it.x, it.y))
    == [at(10_000, 10_000), at(10_000, 50_000), at(50_000, 10_000), at(50_000, 50_000)]
}

test "a closed shape is cut at just its corners, wherever it was begun and whichever way" {
  (count, way) = (each(3..9), each(1.0, -1.0))
  corners = List.filled_by(
    count,
    i => nearest_point(turn_of(way * tau * F64(i) / F64(count)) * 9000.0 + 10_000.0),
  )
  side = Segment { from: corners[0], to: corners[1] }
  for share in 0..100 {
    start = side.at(F64(share) / 100.0)
    shape = Stroke { points: [start] + corners[1..] + [corners[0], start] }
    strokes = cleaned([shape], gap: 0, doubling: 0)
    expect strokes.size == count and corners.all(corner => strokes.any(it => it.start() == corner))
  }
}
