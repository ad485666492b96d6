import ../helpers/lines { at, line }
import ./design { Area, Design }

fn on(stroke: Size) -> Pass { Pass { stroke } }
fn back(stroke: Size) -> Pass { Pass { stroke, is_reversed: true } }

// Strokes 0, 1 and 2 go round a triangle in a one-inch area, and 3 is a line of its own.
fn plan_of(order: [Pass]) -> Plan {
  strokes = [
    line([(0, 0), (0, 10)]),
    line([(0, 10), (5, 10)]),
    line([(5, 10), (0, 0)]),
    line([(10, 0), (10, 5)]),
  ]

  Plan(Design(strokes, Area { width: 10_000, height: 10_000 }, 10_000), order, 6000)
}

test "a thread retraces its holes back to the first, and one that ends there gets nothing" {
  plan = plan_of([on(3), on(0), on(1), on(2)])
  closed = with_ways_back(plan, (thread, _) => thread.reversed().map(pass => back(pass.stroke)))
  expect closed.passes == [on(3), back(3), on(0), on(1), on(2)]
  expect closed.steps[..4].map(step => (step.move, step.to)) == [
    (:jump, at(10_000, 0)),
    (:stitch, at(10_000, 5000)),
    (:retrace, at(10_000, 0)),
    (:jump, at(0, 0)),
  ]
}

// Whether a way is taken, if it's proposed for the first thread. That sews strokes 0 and 1.
fn is_taken(way: List<Pass>, others: List<Pass>) -> Bool {
  plan = plan_of([on(0), on(1)] + others)
  closed = with_ways_back(plan, (thread, _) => if thread[0] == on(0) { copy way } else { [] })
  expect closed.passes == plan.passes or closed.passes == [on(0), on(1)] + way + others
  closed.passes != plan.passes
}

test "a way is left out if it stops short, jumps, strays or sews a stroke a third time" {
  (way, others) = ([back(1), back(0)], [on(3), on(2)])
  expect is_taken(way, others)
  expect not is_taken([back(1)], others) and not is_taken([back(0)], others)
  expect not is_taken([on(2)], others) and not is_taken([on(9)], others)
  expect not is_taken([back(1), on(1), back(1), back(0)], others)
  expect not is_taken(way, others + [on(0)])
}

test "a way is left out if it would join its thread to the next" {
  expect not is_taken([back(1), back(0)], [back(2), on(3)])
}
