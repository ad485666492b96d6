// The plan for a row that's sewn edge to edge. It's a Plan like any other, with more rules.
import ../geometry/point { Point }
import ./holes { StitchLength }
import ./passes { Pass }
import ./plan { Plan, Step }
import ./repeats { Repeats }

pub type RowPlan { pub readonly repeats: Repeats, pub readonly whole: Plan, first: Plan }

// `lead` is what the first thread sews in the first repeat, and `others` is all that follows that
// thread. They're only proposed, so it panics if they'd break a rule.
pub fn RowPlan.new(
  repeats: Repeats,
  lead: [Pass],
  others: [Pass],
  longest: StitchLength,
) -> RowPlan {
  size = repeats.first.strokes.size
  var proposal = List<Pass>()
  for repeat in 0..repeats.fit.count {
    proposal.append(lead.map(pass => pass.later(repeat * size)))
  }

  proposal.extend(others)

  first = Plan(repeats.first, lead, longest)
  whole = Plan.repeating(first, repeats, proposal)
  if not runs_between(whole.steps, repeats.mark(0), repeats.mark(repeats.fit.count)) {
    panic("the first thread has to cross the row")
  }

  if not retraces_alike(whole, size) { panic("each repeat has to retrace the same strokes") }
  RowPlan { repeats, whole, first }
}

// The first repeat alone, for a machine that repeats it. A row that has cuts can't be sewn that
// way.
pub fn RowPlan.one_repeat(self) -> read Plan? {
  if @whole.steps[1..].any(step => step.move is :jump) { none } else { @first }
}

// Whether the first thread starts at one point and stops at the other.
fn runs_between(steps: [Step], from: Point, to: Point) -> Bool {
  if steps.is_empty() { return false }
  stitches = steps[1..].find_where(step => step.move is :jump) else steps.size - 1
  steps[0].to == from and steps[stitches].to == to
}

fn retraces_alike(plan: Plan, size: Size) -> Bool {
  var times = List.filled(plan.design.strokes.size, 0)
  for pass in plan.passes { times[pass.stroke] += 1 }
  for stroke in size..times.size {
    if times[stroke] != times[stroke - size] { return false }
  }

  true
}
