// The plan for a row that's sewn edge to edge. It's a Plan like any other, with more rules.
import ../geometry/point { Point }
import ./holes { StitchLength }
import ./passes { Pass, times_sewn }
import ./plan { Plan, Step }
import ./repeats { Repeats }
import ./shifts { is_moved }

pub type RowPlan { pub readonly repeats: Repeats, pub readonly whole: Plan, first: Plan }
  // Every repeat is the first one moved along, hole for hole.
  claim @first.design == @repeats.first and @whole.design == @repeats.whole()
  claim every i, stroke_holes in @whole.holes {
    not @first.holes.is_empty()
      and is_moved(
        stroke_holes,
        @first.holes[i % @first.holes.size],
        i / @first.holes.size * @repeats.fit.pitch,
      )
  }
  // And it has the same strokes retraced as the one before.
  claim are_retraced_alike(@whole, @first.holes.size)
  // One thread runs unbroken from the first entry to the last exit, and ends there. They're level.
  claim is_first_thread(@whole.steps, @repeats.mark(0), @repeats.mark(@repeats.fit.count))
  claim @repeats.mark(0).y == @repeats.mark(@repeats.fit.count).y

spec fn is_first_thread(steps: [Step], from: Point, to: Point) -> Bool {
  any last in 0..steps.size {
    steps[0].to == from
      and steps[last].to == to
      and (every i in 1..=last { steps[i].move is not :jump })
      and (last + 1 == steps.size or steps[last + 1].move is :jump)
  }
}

spec fn are_retraced_alike(plan: Plan, size: Size) -> Bool {
  every stroke in size..plan.design.strokes.size {
    times_sewn(plan.passes, stroke) == times_sewn(plan.passes, stroke - size)
  }
}

// `lead` is what the first thread sews in the first repeat, and `others` is all that follows that
// thread. They're only proposed, so it panics if they'd break a rule.
pub fn RowPlan.new(
  repeats: Repeats,
  lead: [Pass],
  others: [Pass],
  longest: StitchLength,
) -> RowPlan {
  claim result.repeats == repeats and result.whole.longest == longest

  size = repeats.first.strokes.size
  var proposal = List<Pass>()
  for repeat in 0..repeats.fit.count {
    proposal.append(lead.map(pass => pass.later(repeat * size)))
  }

  proposal.extend(others)

  first = Plan(repeats.first, lead, longest)
  whole = Plan.repeating(first, repeats, proposal)
  if not runs_between(whole.steps, repeats.mark(0), repeats.mark(repeats.fit.count)) {
    panic("the first thread has to cross the row")
  }

  if not retraces_alike(whole, size) { panic("each repeat has to retrace the same strokes") }
  RowPlan { repeats, whole, first }
}

// The first repeat alone, for a machine that repeats it. A row that has cuts can't be sewn that
// way.
pub fn RowPlan.one_repeat(self) -> read Plan? {
  claim (result is none) == any i in 1..@whole.steps.size { @whole.steps[i].move is :jump }

  if @whole.steps[1..].any(step => step.move is :jump) { none } else { @first }
}

fn runs_between(steps: [Step], from: Point, to: Point) -> Bool {
  claim result == is_first_thread(steps, from, to)

  if steps.is_empty() { return false }
  stitches = steps[1..].find_where(step => step.move is :jump) else steps.size - 1
  steps[0].to == from and steps[stitches].to == to
}

fn retraces_alike(plan: Plan, size: Size) -> Bool {
  claim result == are_retraced_alike(plan, size)

  times = plan.times_each()
  for stroke in size..times.size {
    if times[stroke] != times[stroke - size] { return false }
  }

  true
}
