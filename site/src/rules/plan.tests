import ../helpers/lines { at, line }
import ./design { Area }

// An L in the corner of a one-inch area, and a separate line across the top.
fn three_strokes() -> Design {
  strokes = [line([(0, 10), (10, 10)]), line([(0, 5), (0, 10)]), line([(5, 0), (10, 0)])]
  Design(strokes, Area { width: 10_000, height: 10_000 }, 10_000)
}

test "passes that meet are sewn without a stop, and the rest are joined by jumps" {
  order = [
    Pass { stroke: 1 },
    Pass { stroke: 0 },
    Pass { stroke: 0, is_reversed: true },
    Pass { stroke: 2, is_reversed: true },
  ]

  steps = Plan(three_strokes(), order, 6000).steps
  expect steps.map(step => (step.move, step.to)) == [
    (:jump, at(0, 5000)),
    (:stitch, at(0, 10_000)),
    (:stitch, at(5000, 10_000)),
    (:stitch, at(10_000, 10_000)),
    (:retrace, at(5000, 10_000)),
    (:retrace, at(0, 10_000)),
    (:jump, at(10_000, 0)),
    (:stitch, at(5000, 0)),
  ]
}

test "with no order at all, every stroke is still sewn" {
  plan = Plan(three_strokes(), [], 6000)
  expect plan.passes.map(pass => pass.stroke) == [0, 1, 2]
  expect plan.steps.count(step => step.move is :jump) == 3
}
