import ../helpers/lines { at, line }
import ./design { Area }
import ./turning { Marks }

// Two Ts, whose strokes are the left arm, the right arm and the stem.
fn two_tees() -> Repeats {
  strokes = [line([(0, 0), (5, 0)]), line([(5, 0), (10, 0)]), line([(5, 0), (5, 10)])]
  marks = Marks { entry: at(0, 0), exit: at(10, 0) }
  Repeats(strokes, marks, Area { width: 20_000, height: 10_000 }, 20_000, 10_000)
    else panic("the marks are far apart")
}

fn along(strokes: [Size]) -> List<Pass> { strokes.map(stroke => Pass { stroke }) }

test "a row with no cuts is its first repeat, and then that moved along" {
  lead = along([0, 2]) + [Pass { stroke: 2, is_reversed: true }] + along([1])
  plan = RowPlan(two_tees(), lead, [], 6000)
  first = plan.one_repeat() else panic("there are no cuts")
  expect first.steps.map(step => (step.move, step.to)) == [
    (:jump, at(0, 0)),
    (:stitch, at(5000, 0)),
    (:stitch, at(5000, 5000)),
    (:stitch, at(5000, 10_000)),
    (:retrace, at(5000, 5000)),
    (:retrace, at(5000, 0)),
    (:stitch, at(10_000, 0)),
  ]

  expect plan.whole.steps
    == first.steps
      + first.steps[1..].map(step => Step { ..step, to: at(step.to.x + 10_000, step.to.y) })
}

test "other threads follow the first, and then there's no single repeat" {
  plan = RowPlan(two_tees(), along([0, 1]), along([5, 2]), 6000)
  expect plan.whole.passes == along([0, 1, 3, 4, 5, 2]) and plan.one_repeat() is none
}

test "a first thread that stops short is noticed, and so is a repeat that's retraced differently" {
  repeats = two_tees()
  first = Plan(repeats.first, [], 6000)
  for (strokes, does_cross, are_alike) in [
    ([0, 1, 3, 4, 5, 2], true, true),
    ([0, 1, 3, 5, 4, 2], false, true),
    ([1, 3, 4, 5, 2, 0], false, true),
    ([0, 1, 3, 4, 5, 5], true, false),
  ] {
    plan = Plan.repeating(first, repeats, strokes.map(stroke => Pass { stroke }))
    expect runs_between(plan.steps, at(0, 0), at(20_000, 0)) == does_cross
    expect retraces_alike(plan, 3) == are_alike
  }
}
