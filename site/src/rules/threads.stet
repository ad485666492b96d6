// What it means for threads to be taken back to their starts, and the lemmas that ways_back.stet
// needs. These are for the claims, and never run.
import ../geometry/point { Point }
import ./passes { Pass, first_hole, last_hole, times_sewn }
import ./plan { Move, Step, steps_for }

// Whether they have the same threads in the same order, apart from ways back.
pub spec fn only_goes_back(after: [Step], before: [Step]) -> Bool {
  if after.is_empty() or before.is_empty() { return after.is_empty() and before.is_empty() }
  is_taken_back(last_thread(after), last_thread(before))
    and only_goes_back(after[..last_jump(after)], before[..last_jump(before)])
}

// A thread is as it was. Or, if it ended elsewhere, it then retraces its way to its first hole.
spec fn is_taken_back(after: [Step], before: [Step]) -> Bool {
  after == before
    or (before.is_prefix_of(after)
      and (every i in before.size..after.size { after[i].move is :retrace })
      and before.last()?.to != before.first()?.to
      and after.last()?.to == before.first()?.to)
}

spec fn last_thread(steps: [Step]) -> [Step] { steps[last_jump(steps)..] }

spec fn last_jump(steps: [Step]) -> Int { steps.find_last_where(step => step.move is :jump) else 0 }

pub spec fn jumps(steps: [Step]) -> Int { steps.count(step => step.move is :jump) }

// Both begin the same new thread.
proof fn begins_alike(after: [Step], before: [Step], thread: [Step]) {
  require only_goes_back(after, before)
  require thread.size > 0 and every i, step in thread { (step.move is :jump) == (i == 0) }
  claim only_goes_back(after + thread, before + thread)
  claim last_thread(after + thread) == thread and last_thread(before + thread) == thread

  prove (after + thread)[after.size].move is :jump and (before + thread)[before.size].move is :jump
}

// Both add the same stitches to the same thread.
proof fn goes_on_alike(after: [Step], before: [Step], more: [Step]) {
  require only_goes_back(after, before) and after.size > 0
  require last_thread(after) == last_thread(before)
  require every step in more { step.move is not :jump }
  claim only_goes_back(after + more, before + more)
  claim last_thread(after + more) == last_thread(after) + more
  claim last_thread(before + more) == last_thread(after) + more
}

pub spec fn stop_of(rows: [List<Point>], way: [Pass], from: Point) -> Point {
  if way.last() is some(pass) { last_hole(rows, pass) } else { from }
}

pub spec fn is_unbroken(rows: [List<Point>], way: [Pass], from: Point) -> Bool {
  every i, pass in way {
    first_hole(rows, pass) == if i == 0 { from } else { last_hole(rows, way[i - 1]) }
  }
}

pub spec fn are_passes(rows: [List<Point>], passes: [Pass]) -> Bool {
  every pass in passes { pass.stroke < rows.size and rows[pass.stroke].size >= 2 }
}

pub spec fn needle_after(rows: [List<Point>], passes: [Pass]) -> Point? {
  steps_for(rows, passes).last()?.to
}

pub spec fn are_alike(rows: [List<Point>], after: [Pass], before: [Pass]) -> Bool {
  only_goes_back(steps_for(rows, after), steps_for(rows, before))
    and jumps(steps_for(rows, after)) == jumps(steps_for(rows, before))
}

// Whether both have sewn the same thread last, from `home` as far as `needle`.
pub spec fn is_sewing(
  rows: [List<Point>],
  after: [Pass],
  before: [Pass],
  home: Point,
  needle: Point,
) -> Bool {
  thread = last_thread(steps_for(rows, after))
  thread == last_thread(steps_for(rows, before))
    and thread.first()?.to == home
    and needle_after(rows, after) == needle
    and needle_after(rows, before) == needle
}

spec fn stitches_of(rows: [List<Point>], pass: Pass, is_sewn: Bool) -> [Step] {
  row = rows[pass.stroke]
  path = if pass.is_reversed { row.reversed() } else { row }
  move: Move = if is_sewn { :retrace } else { :stitch }
  path[1..].map(to => Step { move, to })
}

proof fn one_more(rows: [List<Point>], passes: [Pass], pass: Pass) {
  require are_passes(rows, [pass])

  spec stitches = stitches_of(rows, pass, times_sewn(passes, pass.stroke) > 0)
  spec start = first_hole(rows, pass)
  claim steps_for(rows, passes + [pass])
    == steps_for(rows, passes)
      + if needle_after(rows, passes) == start {
        stitches
      } else {
        [Step { move: :jump, to: start }] + stitches
      }

  claim needle_after(rows, passes + [pass]) == last_hole(rows, pass)
}

// The same pass carries on the same thread in both, or begins a new one in both.
pub proof fn adds_pass(
  rows: [List<Point>],
  after: [Pass],
  before: [Pass],
  pass: Pass,
  home: Point,
) {
  spec start = first_hole(rows, pass)

  require are_passes(rows, [pass]) and are_alike(rows, after, before)
  require (times_sewn(after, pass.stroke) > 0) == (times_sewn(before, pass.stroke) > 0)
  require is_sewing(rows, after, before, home, start)
    or (home == start
      and needle_after(rows, after) != start
      and needle_after(rows, before) != start)

  claim are_alike(rows, after + [pass], before + [pass])
  claim is_sewing(rows, after + [pass], before + [pass], home, last_hole(rows, pass))

  one_more(rows, after, pass)
  one_more(rows, before, pass)
  stitches = stitches_of(rows, pass, times_sewn(after, pass.stroke) > 0)
  if needle_after(rows, after) == start {
    goes_on_alike(steps_for(rows, after), steps_for(rows, before), stitches)
  } else {
    begins_alike(
      steps_for(rows, after),
      steps_for(rows, before),
      [Step { move: :jump, to: start }] + stitches,
    )
  }
}

// An unbroken way over strokes that have been sewn has no jump and no new stitch.
proof fn only_retraces(rows: [List<Point>], passes: [Pass], way: [Pass], from: Point) {
  require are_passes(rows, way)
    and is_unbroken(rows, way, from)
    and needle_after(rows, passes) == from
  require every pass in way { times_sewn(passes, pass.stroke) > 0 }

  spec before = steps_for(rows, passes)
  spec after = steps_for(rows, passes + way)
  claim before.is_prefix_of(after)
    and every i in before.size..after.size { after[i].move is :retrace }
  claim needle_after(rows, passes + way) == stop_of(rows, way, from)

  if way.last() is some(last) {
    earlier = way[..way.size - 1]
    only_retraces(rows, passes, earlier, from)
  }
}

// Only one of them goes back.
pub proof fn adds_way(
  rows: [List<Point>],
  after: [Pass],
  before: [Pass],
  way: [Pass],
  home: Point,
  stop: Point,
) {
  require are_alike(rows, after, before)
    and is_sewing(rows, after, before, home, stop)
    and stop != home
  require are_passes(rows, way)
    and is_unbroken(rows, way, stop)
    and stop_of(rows, way, stop) == home
  require every pass in way { times_sewn(after, pass.stroke) > 0 }
  claim are_alike(rows, after + way, before) and needle_after(rows, after + way) == home

  only_retraces(rows, after, way, stop)
  steps = steps_for(rows, after)
  added = steps_for(rows, after + way)[steps.size..]
  prove steps_for(rows, after + way) == steps + added
}
