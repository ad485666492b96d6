// Takes each thread back to its first hole before it's cut. The way is only proposed, and one that
// would break a rule is left out.
import ../geometry/point { Point }
import ./passes { Pass, first_hole, last_hole, sews_each_once_or_twice, times_sewn }
import ./plan { Plan }
import ./threads {
  are_alike, are_passes, is_sewing, is_unbroken, jumps, needle_after, only_goes_back, stop_of,
}

// `find_way` is given a thread's passes, and its spare strokes. Those are the ones that the whole
// plan sews only once, so no other thread can want them.
pub fn with_ways_back(plan: Plan, find_way: fn([Pass], Set<Size>) -> List<Pass>) -> Plan {
  claim result.design == plan.design
    and result.holes == plan.holes
    and result.longest == plan.longest

  // It only adds retraces at the ends of threads, and never a cut.
  claim only_goes_back(result.steps, plan.steps)
  claim jumps(result.steps) == jumps(plan.steps)

  rows = plan.holes
  times = plan.times_each()
  var passes = List<Pass>(), first = 0, spare = Set<Size>()
  for i, pass in plan.passes {
    invariant 0 <= first <= i and are_passes(rows, passes)
    invariant are_alike(rows, passes, plan.passes[..i])

    // Within a thread both plans are at the same hole, and between threads both have to jump.
    invariant if first < i {
      i < plan.passes.size
        and is_sewing(
          rows,
          passes,
          plan.passes[..i],
          first_hole(rows, plan.passes[first]),
          first_hole(rows, plan.passes[i]),
        )
    }

    invariant if first == i and i < plan.passes.size {
      needle_after(rows, passes) != first_hole(rows, plan.passes[i])
        and needle_after(rows, plan.passes[..i]) != first_hole(rows, plan.passes[i])
    }

    // A way back only adds a second pass to a stroke that would have had one.
    invariant every stroke in 0..rows.size {
      times_sewn(passes, stroke) == times_sewn(plan.passes[..i], stroke)
        or (times_sewn(passes, stroke) == 2
          and times_sewn(plan.passes[..i], stroke) == times[stroke] == 1)
    }

    invariant every stroke in spare {
      stroke < rows.size
        and times_sewn(passes, stroke) == times_sewn(plan.passes[..i], stroke) == times[stroke] == 1
    }

    prove plan.passes[..i + 1] == plan.passes[..i] + [pass]
    prove times_sewn(plan.passes[..i + 1], pass.stroke) <= times_sewn(plan.passes, pass.stroke)
    proof threads.adds_pass(
      rows,
      passes,
      plan.passes[..i],
      pass,
      first_hole(rows, plan.passes[first]),
    )
    passes.push(pass)
    if times[pass.stroke] == 1 { spare.add(pass.stroke) }
    (home, stop) = (first_hole(rows, plan.passes[first]), last_hole(rows, pass))
    next = plan.passes.get(i + 1).map(it => first_hole(rows, it))
    if next == stop { continue }

    // With no jump from its home to the next thread's, the two would become one.
    if stop != home and next != home {
      way = find_way(plan.passes[first..=i], spare)
      if is_spare(way, spare) and leads(rows, way, stop, home) {
        proof threads.adds_way(rows, passes, plan.passes[..i + 1], way, home, stop)
        passes.extend(way)
      }
    }

    (first, spare) = (i + 1, Set())
  }

  prove plan.passes[..plan.passes.size] == plan.passes
  prove sews_each_once_or_twice(passes, rows.size)
  plan.resewn(passes)
}

// Whether it keeps to the spare strokes, and uses none of them twice.
fn is_spare(way: [Pass], spare: Set<Size>) -> Bool {
  claim if result {
    every pass in way { spare.has(pass.stroke) }
  }

  claim if result {
    every stroke: Size {
      times_sewn(way, stroke) <= if spare.has(stroke) { 1 } else { 0 }
    }
  }

  var used = Set<Size>()
  for done, pass in way {
    invariant every stroke: Size {
      times_sewn(way[..done], stroke) == if used.has(stroke) { 1 } else { 0 }
    }

    if not spare.has(pass.stroke) or used.has(pass.stroke) { return false }
    used.add(pass.stroke)
  }

  true
}

// Whether it needs no jump to get from one hole to the other.
fn leads(rows: [List<Point>], way: [Pass], from: Point, to: Point) -> Bool {
  claim if result {
    is_unbroken(rows, way, from) and to == stop_of(rows, way, from)
  }

  var needle = from
  for pass in way {
    if first_hole(rows, pass) != needle { return false }
    needle = last_hole(rows, pass)
  }

  needle == to
}
