// Takes each thread back to its first hole before it's cut. The way is only proposed, and one that
// would break a rule is left out.
import ../geometry/point { Point }
import ./passes { Pass, first_hole, last_hole, sews_each_once_or_twice, times_sewn }
import ./plan { Plan }
import ./threads {
  are_alike, are_passes, is_sewing, is_unbroken, jumps, needle_after, only_goes_back, stop_of,
}

// `find_way` is given a thread's passes, and its spare strokes. Those are the ones that the whole
// plan sews only once, so no other thread can want them.
pub fn with_ways_back(plan: Plan, find_way: fn([Pass], Set<Size>) -> List<Pass>) -> Plan {
  claim result.design == plan.design
    and result.holes == plan.holes
    and result.longest == plan.longest

  // It only adds retraces at the ends of threads, and never a cut.
  claim only_goes_back(result.steps, plan.steps)
  claim jumps(result.steps) == jumps(plan.steps)

  holes = plan.holes
  times = plan.times_each()
  var passes = List<Pass>(), first = 0, spare = Set<Size>()
  for i, pass in plan.passes {
    invariant 0 <= first <= i and are_passes(holes, passes)
    invariant are_alike(holes, passes, plan.passes[..i])

    // Within a thread both plans are at the same hole, and between threads both have to jump.
    invariant if first < i {
      i < plan.passes.size
        and is_sewing(
          holes,
          passes,
          plan.passes[..i],
          first_hole(holes, plan.passes[first]),
          first_hole(holes, plan.passes[i]),
        )
    }

    invariant if first == i and i < plan.passes.size {
      needle_after(holes, passes) != first_hole(holes, plan.passes[i])
        and needle_after(holes, plan.passes[..i]) != first_hole(holes, plan.passes[i])
    }

    // A way back only adds a second pass to a stroke that would have had one.
    invariant every stroke in 0..holes.size {
      times_sewn(passes, stroke) == times_sewn(plan.passes[..i], stroke)
        or (times_sewn(passes, stroke) == 2
          and times_sewn(plan.passes[..i], stroke) == times[stroke] == 1)
    }

    invariant every stroke in spare {
      stroke < holes.size
        and times_sewn(passes, stroke) == times_sewn(plan.passes[..i], stroke) == times[stroke] == 1
    }

    prove plan.passes[..i + 1] == plan.passes[..i] + [pass]
    prove times_sewn(plan.passes[..i + 1], pass.stroke) <= times_sewn(plan.passes, pass.stroke)
    proof threads.adds_pass(
      holes,
      passes,
      plan.passes[..i],
      pass,
      first_hole(holes, plan.passes[first]),
    )
    passes.push(pass)
    if times[pass.stroke] == 1 { spare.add(pass.stroke) }
    (home, stop) = (first_hole(holes, plan.passes[first]), last_hole(holes, pass))
    next = plan.passes.get(i + 1).map(it => first_hole(holes, it))
    if next == stop { continue }

    // With no jump from its home to the next thread's, the two would become one.
    if stop != home and next != home {
      way = find_way(plan.passes[first..=i], spare)
      if is_spare(way, spare) and leads(holes, way, stop, home) {
        proof threads.adds_way(holes, passes, plan.passes[..i + 1], way, home, stop)
        passes.extend(way)
      }
    }

    (first, spare) = (i + 1, Set())
  }

  prove plan.passes[..plan.passes.size] == plan.passes
  prove sews_each_once_or_twice(passes, holes.size)
  plan.resewn(passes)
}

// Whether it keeps to the spare strokes, and uses none of them twice.
fn is_spare(way: [Pass], spare: Set<Size>) -> Bool {
  claim if result {
    every pass in way { spare.has(pass.stroke) }
  }

  claim if result {
    every stroke: Size {
      times_sewn(way, stroke) <= if spare.has(stroke) { 1 } else { 0 }
    }
  }

  var used = Set<Size>()
  for done, pass in way {
    invariant every stroke: Size {
      times_sewn(way[..done], stroke) == if used.has(stroke) { 1 } else { 0 }
    }

    if not spare.has(pass.stroke) or used.has(pass.stroke) { return false }
    used.add(pass.stroke)
  }

  true
}

// Whether it needs no jump to get from one hole to the other.
fn leads(holes: [List<Point>], way: [Pass], from: Point, to: Point) -> Bool {
  claim if result {
    is_unbroken(holes, way, from) and to == stop_of(holes, way, from)
  }

  var needle = from
  for pass in way {
    if first_hole(holes, pass) != needle { return false }
    needle = last_hole(holes, pass)
  }

  needle == to
}
