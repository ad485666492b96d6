// What it means for threads to be taken back to their starts, and the lemmas that ways_back.stet
// needs. These are for the claims, and never run.
import ../geometry/point { Point }
import ./passes { Pass, first_hole, last_hole, times_sewn }
import ./plan { Move, Step, steps_for }

// Whether they have the same threads in the same order, apart from ways back.
pub spec fn only_goes_back(after: [Step], before: [Step]) -> Bool {
  if after.is_empty() or before.is_empty() { return after.is_empty() and before.is_empty() }
  is_taken_back(last_thread(after), last_thread(before))
    and only_goes_back(after[..last_jump(after)], before[..last_jump(before)])
}

// A thread is as it was. Or, if it ended elsewhere, it then retraces its way to its first hole.
spec fn is_taken_back(after: [Step], before: [Step]) -> Bool {
  after == before
    or (before.is_prefix_of(after)
      and (every i in before.size..after.size { after[i].move is :retrace })
      and before.last()?.to != before.first()?.to
      and after.last()?.to == before.first()?.to)
}

spec fn last_thread(steps: [Step]) -> [Step] { steps[last_jump(steps)..] }

spec fn last_jump(steps: [Step]) -> Int { steps.find_last_where(step => step.move is :jump) else 0 }

pub spec fn jumps(steps: [Step]) -> Int { steps.count(step => step.move is :jump) }

// Both begin the same new thread.
proof fn begins_alike(after: [Step], before: [Step], thread: [Step]) {
  require only_goes_back(after, before)
  require thread.size > 0 and every i, step in thread { (step.move is :jump) == (i == 0) }
  claim only_goes_back(after + thread, before + thread)
  claim last_thread(after + thread) == thread and last_thread(before + thread) == thread

  prove (after + thread)[after.size].move is :jump and (before + thread)[before.size].move is :jump
}

// Both add the same stitches to the same thread.
proof fn goes_on_alike(after: [Step], before: [Step], more: [Step]) {
  require only_goes_back(after, before) and after.size > 0
  require last_thread(after) == last_thread(before)
  require every step in more { step.move is not :jump }
  claim only_goes_back(after + more, before + more)
  claim last_thread(after + more) == last_thread(after) + more
  claim last_thread(before + more) == last_thread(after) + more
}

pub spec fn stop_of(holes: [List<Point>], way: [Pass], from: Point) -> Point {
  if way.last() is some(pass) { last_hole(holes, pass) } else { from }
}

pub spec fn is_unbroken(holes: [List<Point>], way: [Pass], from: Point) -> Bool {
  every i, pass in way {
    first_hole(holes, pass) == if i == 0 { from } else { last_hole(holes, way[i - 1]) }
  }
}

pub spec fn are_passes(holes: [List<Point>], passes: [Pass]) -> Bool {
  every pass in passes { pass.stroke < holes.size and holes[pass.stroke].size >= 2 }
}

pub spec fn needle_after(holes: [List<Point>], passes: [Pass]) -> Point? {
  steps_for(holes, passes).last()?.to
}

pub spec fn are_alike(holes: [List<Point>], after: [Pass], before: [Pass]) -> Bool {
  only_goes_back(steps_for(holes, after), steps_for(holes, before))
    and jumps(steps_for(holes, after)) == jumps(steps_for(holes, before))
}

// Whether both have sewn the same thread last, from `home` as far as `needle`.
pub spec fn is_sewing(
  holes: [List<Point>],
  after: [Pass],
  before: [Pass],
  home: Point,
  needle: Point,
) -> Bool {
  thread = last_thread(steps_for(holes, after))
  thread == last_thread(steps_for(holes, before))
    and thread.first()?.to == home
    and needle_after(holes, after) == needle
    and needle_after(holes, before) == needle
}

spec fn stitches_of(holes: [List<Point>], pass: Pass, is_sewn: Bool) -> [Step] {
  stroke_holes = holes[pass.stroke]
  path = if pass.is_reversed { stroke_holes.reversed() } else { stroke_holes }
  move: Move = if is_sewn { :retrace } else { :stitch }
  path[1..].map(to => Step { move, to })
}

proof fn one_more(holes: [List<Point>], passes: [Pass], pass: Pass) {
  require are_passes(holes, [pass])

  spec stitches = stitches_of(holes, pass, times_sewn(passes, pass.stroke) > 0)
  spec start = first_hole(holes, pass)
  claim steps_for(holes, passes + [pass])
    == steps_for(holes, passes)
      + if needle_after(holes, passes) == start {
        stitches
      } else {
        [Step { move: :jump, to: start }] + stitches
      }

  claim needle_after(holes, passes + [pass]) == last_hole(holes, pass)
}

// The same pass carries on the same thread in both, or begins a new one in both.
pub proof fn adds_pass(
  holes: [List<Point>],
  after: [Pass],
  before: [Pass],
  pass: Pass,
  home: Point,
) {
  spec start = first_hole(holes, pass)

  require are_passes(holes, [pass]) and are_alike(holes, after, before)
  require (times_sewn(after, pass.stroke) > 0) == (times_sewn(before, pass.stroke) > 0)
  require is_sewing(holes, after, before, home, start)
    or (home == start
      and needle_after(holes, after) != start
      and needle_after(holes, before) != start)

  claim are_alike(holes, after + [pass], before + [pass])
  claim is_sewing(holes, after + [pass], before + [pass], home, last_hole(holes, pass))

  one_more(holes, after, pass)
  one_more(holes, before, pass)
  stitches = stitches_of(holes, pass, times_sewn(after, pass.stroke) > 0)
  if needle_after(holes, after) == start {
    goes_on_alike(steps_for(holes, after), steps_for(holes, before), stitches)
  } else {
    begins_alike(
      steps_for(holes, after),
      steps_for(holes, before),
      [Step { move: :jump, to: start }] + stitches,
    )
  }
}

// An unbroken way over strokes that have been sewn has no jump and no new stitch.
proof fn only_retraces(holes: [List<Point>], passes: [Pass], way: [Pass], from: Point) {
  require are_passes(holes, way)
    and is_unbroken(holes, way, from)
    and needle_after(holes, passes) == from
  require every pass in way { times_sewn(passes, pass.stroke) > 0 }

  spec before = steps_for(holes, passes)
  spec after = steps_for(holes, passes + way)
  claim before.is_prefix_of(after)
    and every i in before.size..after.size { after[i].move is :retrace }
  claim needle_after(holes, passes + way) == stop_of(holes, way, from)

  if way.last() is some(last) {
    earlier = way[..way.size - 1]
    only_retraces(holes, passes, earlier, from)
  }
}

// Only one of them goes back.
pub proof fn adds_way(
  holes: [List<Point>],
  after: [Pass],
  before: [Pass],
  way: [Pass],
  home: Point,
  stop: Point,
) {
  require are_alike(holes, after, before)
    and is_sewing(holes, after, before, home, stop)
    and stop != home
  require are_passes(holes, way)
    and is_unbroken(holes, way, stop)
    and stop_of(holes, way, stop) == home
  require every pass in way { times_sewn(after, pass.stroke) > 0 }
  claim are_alike(holes, after + way, before) and needle_after(holes, after + way) == home

  only_retraces(holes, after, way, stop)
  steps = steps_for(holes, after)
  added = steps_for(holes, after + way)[steps.size..]
  prove steps_for(holes, after + way) == steps + added
}
