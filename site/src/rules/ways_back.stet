// Takes each thread back to its first hole before it's cut. The way is only proposed, and one that
// would break a rule is left out.
import ../geometry/point { Point }
import ./passes { Pass, sews_each_once_or_twice, times_sewn }
import ./plan { Move, Plan, Step, steps_for }
import ./threads { jumps, last_thread, only_goes_back }

// `find_way` is given a thread's passes, and its spare strokes. Those are the ones that the whole
// plan sews only once, so no other thread can want them.
pub fn with_ways_back(plan: Plan, find_way: fn([Pass], Set<Size>) -> List<Pass>) -> Plan {
  claim result.design == plan.design
    and result.holes == plan.holes
    and result.longest == plan.longest

  // It only adds retraces at the ends of threads, and never a cut.
  claim only_goes_back(result.steps, plan.steps)
  claim jumps(result.steps) == jumps(plan.steps)

  rows = plan.holes
  times = plan.times_each()
  var passes = List<Pass>(), first = 0, spare = Set<Size>()
  for i, pass in plan.passes {
    invariant 0 <= first <= i and are_passes(rows, passes)
    invariant are_alike(rows, passes, plan.passes[..i])
    invariant if first < i {
      i < plan.passes.size
        and is_sewing(
          rows,
          passes,
          plan.passes[..i],
          first_hole(rows, plan.passes[first]),
          first_hole(rows, plan.passes[i]),
        )
    }

    invariant if first == i and i < plan.passes.size {
      needle_after(rows, passes) != first_hole(rows, plan.passes[i])
        and needle_after(rows, plan.passes[..i]) != first_hole(rows, plan.passes[i])
    }

    invariant every stroke in 0..rows.size {
      times_sewn(passes, stroke) == times_sewn(plan.passes[..i], stroke)
        or (times_sewn(passes, stroke) == 2
          and times_sewn(plan.passes[..i], stroke) == times[stroke] == 1)
    }

    invariant every stroke in spare {
      stroke < rows.size
        and times_sewn(passes, stroke) == times_sewn(plan.passes[..i], stroke) == times[stroke] == 1
    }

    prove plan.passes[..i + 1] == plan.passes[..i] + [pass]
    prove times_sewn(plan.passes[..i + 1], pass.stroke) <= times_sewn(plan.passes, pass.stroke)
    proof adds_pass(rows, passes, plan.passes[..i], pass, first_hole(rows, plan.passes[first]))
    passes.push(pass)
    if times[pass.stroke] == 1 { spare.add(pass.stroke) }
    (home, stop) = (first_hole(rows, plan.passes[first]), last_hole(rows, pass))
    next = plan.passes.get(i + 1).map(it => first_hole(rows, it))
    if next == stop { continue }

    // With no jump from its home to the next thread's, the two would become one.
    if stop != home and next != home {
      way = find_way(plan.passes[first..=i], spare)
      if is_spare(way, spare) and leads(rows, way, stop, home) {
        proof adds_way(rows, passes, plan.passes[..i + 1], way, home, stop)
        passes.extend(way)
      }
    }

    (first, spare) = (i + 1, Set())
  }

  prove plan.passes[..plan.passes.size] == plan.passes
  prove sews_each_once_or_twice(passes, rows.size)
  plan.resewn(passes)
}

fn first_hole(rows: [List<Point>], pass: Pass) -> Point {
  row = rows[pass.stroke]
  if pass.is_reversed { row[row.size - 1] } else { row[0] }
}

fn last_hole(rows: [List<Point>], pass: Pass) -> Point {
  row = rows[pass.stroke]
  if pass.is_reversed { row[0] } else { row[row.size - 1] }
}

// Whether it keeps to the spare strokes, and uses none of them twice.
fn is_spare(way: [Pass], spare: Set<Size>) -> Bool {
  claim if result {
    every pass in way { spare.has(pass.stroke) }
  }

  claim if result {
    every stroke: Size {
      times_sewn(way, stroke) <= if spare.has(stroke) { 1 } else { 0 }
    }
  }

  var used = Set<Size>()
  for done, pass in way {
    invariant every stroke: Size {
      times_sewn(way[..done], stroke) == if used.has(stroke) { 1 } else { 0 }
    }

    if not spare.has(pass.stroke) or used.has(pass.stroke) { return false }
    used.add(pass.stroke)
  }

  true
}

// Whether it needs no jump to get from one hole to the other.
fn leads(rows: [List<Point>], way: [Pass], from: Point, to: Point) -> Bool {
  claim if result {
    is_unbroken(rows, way, from) and to == stop_of(rows, way, from)
  }

  var needle = from
  for pass in way {
    if first_hole(rows, pass) != needle { return false }
    needle = last_hole(rows, pass)
  }

  needle == to
}

spec fn stop_of(rows: [List<Point>], way: [Pass], from: Point) -> Point {
  if way.last() is some(pass) { last_hole(rows, pass) } else { from }
}

spec fn is_unbroken(rows: [List<Point>], way: [Pass], from: Point) -> Bool {
  every i, pass in way {
    first_hole(rows, pass) == if i == 0 { from } else { last_hole(rows, way[i - 1]) }
  }
}

spec fn are_passes(rows: [List<Point>], passes: [Pass]) -> Bool {
  every pass in passes { pass.stroke < rows.size and rows[pass.stroke].size >= 2 }
}

spec fn needle_after(rows: [List<Point>], passes: [Pass]) -> Point? {
  steps_for(rows, passes).last()?.to
}

spec fn are_alike(rows: [List<Point>], after: [Pass], before: [Pass]) -> Bool {
  only_goes_back(steps_for(rows, after), steps_for(rows, before))
    and jumps(steps_for(rows, after)) == jumps(steps_for(rows, before))
}

// Whether both have sewn the same thread last, from `home` as far as `needle`.
spec fn is_sewing(
  rows: [List<Point>],
  after: [Pass],
  before: [Pass],
  home: Point,
  needle: Point,
) -> Bool {
  thread = last_thread(steps_for(rows, after))
  thread == last_thread(steps_for(rows, before))
    and thread.first()?.to == home
    and needle_after(rows, after) == needle
    and needle_after(rows, before) == needle
}

spec fn stitches_of(rows: [List<Point>], pass: Pass, is_sewn: Bool) -> [Step] {
  row = rows[pass.stroke]
  path = if pass.is_reversed { row.reversed() } else { row }
  move: Move = if is_sewn { :retrace } else { :stitch }
  path[1..].map(to => Step { move, to })
}

proof fn one_more(rows: [List<Point>], passes: [Pass], pass: Pass) {
  require are_passes(rows, [pass])

  spec stitches = stitches_of(rows, pass, times_sewn(passes, pass.stroke) > 0)
  spec start = first_hole(rows, pass)
  claim steps_for(rows, passes + [pass])
    == steps_for(rows, passes)
      + if needle_after(rows, passes) == start {
        stitches
      } else {
        [Step { move: :jump, to: start }] + stitches
      }

  claim needle_after(rows, passes + [pass]) == last_hole(rows, pass)
}

proof fn adds_pass(rows: [List<Point>], after: [Pass], before: [Pass], pass: Pass, home: Point) {
  spec start = first_hole(rows, pass)

  require are_passes(rows, [pass]) and are_alike(rows, after, before)
  require (times_sewn(after, pass.stroke) > 0) == (times_sewn(before, pass.stroke) > 0)
  require is_sewing(rows, after, before, home, start)
    or (home == start
      and needle_after(rows, after) != start
      and needle_after(rows, before) != start)

  claim are_alike(rows, after + [pass], before + [pass])
  claim is_sewing(rows, after + [pass], before + [pass], home, last_hole(rows, pass))

  one_more(rows, after, pass)
  one_more(rows, before, pass)
  stitches = stitches_of(rows, pass, times_sewn(after, pass.stroke) > 0)
  if needle_after(rows, after) == start {
    threads.goes_on_alike(steps_for(rows, after), steps_for(rows, before), stitches)
  } else {
    threads.begins_alike(
      steps_for(rows, after),
      steps_for(rows, before),
      [Step { move: :jump, to: start }] + stitches,
    )
  }
}

proof fn only_retraces(rows: [List<Point>], passes: [Pass], way: [Pass], from: Point) {
  require are_passes(rows, way)
    and is_unbroken(rows, way, from)
    and needle_after(rows, passes) == from
  require every pass in way { times_sewn(passes, pass.stroke) > 0 }

  spec before = steps_for(rows, passes)
  spec after = steps_for(rows, passes + way)
  claim before.is_prefix_of(after)
    and every i in before.size..after.size { after[i].move is :retrace }
  claim needle_after(rows, passes + way) == stop_of(rows, way, from)

  if way.last() is some(last) {
    earlier = way[..way.size - 1]
    only_retraces(rows, passes, earlier, from)
  }
}

proof fn adds_way(
  rows: [List<Point>],
  after: [Pass],
  before: [Pass],
  way: [Pass],
  home: Point,
  stop: Point,
) {
  require are_alike(rows, after, before)
    and is_sewing(rows, after, before, home, stop)
    and stop != home
  require are_passes(rows, way)
    and is_unbroken(rows, way, stop)
    and stop_of(rows, way, stop) == home
  require every pass in way { times_sewn(after, pass.stroke) > 0 }
  claim are_alike(rows, after + way, before) and needle_after(rows, after + way) == home

  only_retraces(rows, after, way, stop)
  steps = steps_for(rows, after)
  added = steps_for(rows, after + way)[steps.size..]
  prove steps_for(rows, after + way) == steps + added
}
