// Takes each thread back to its first hole before it's cut. The way is only proposed, and one that
// would break a rule is left out.
import ../geometry/point { Point }
import ./passes { Pass }
import ./plan { Plan }

// `find_way` is given a thread's passes, and its spare strokes. Those are the ones that the whole
// plan sews only once, so no other thread can want them.
pub fn with_ways_back(plan: Plan, find_way: fn([Pass], Set<Size>) -> List<Pass>) -> Plan {
  rows = plan.holes
  times = plan.times_each()
  var passes = List<Pass>(), first = 0, spare = Set<Size>()
  for i, pass in plan.passes {
    passes.push(pass)
    if times[pass.stroke] == 1 { spare.add(pass.stroke) }
    (home, stop) = (first_hole(rows, plan.passes[first]), last_hole(rows, pass))
    next = plan.passes.get(i + 1).map(it => first_hole(rows, it))
    if next == stop { continue }

    // With no jump from its home to the next thread's, the two would become one.
    if stop != home and next != home {
      way = find_way(plan.passes[first..=i], spare)
      if is_spare(way, spare) and leads(rows, way, stop, home) { passes.extend(way) }
    }

    (first, spare) = (i + 1, Set())
  }

  plan.resewn(passes)
}

fn first_hole(rows: [List<Point>], pass: Pass) -> Point {
  row = rows[pass.stroke]
  if pass.is_reversed { row[row.size - 1] } else { row[0] }
}

fn last_hole(rows: [List<Point>], pass: Pass) -> Point {
  row = rows[pass.stroke]
  if pass.is_reversed { row[0] } else { row[row.size - 1] }
}

// Whether it keeps to the spare strokes, and uses none of them twice.
fn is_spare(way: [Pass], spare: Set<Size>) -> Bool {
  var used = Set<Size>()
  for pass in way {
    if not spare.has(pass.stroke) or used.has(pass.stroke) { return false }
    used.add(pass.stroke)
  }

  true
}

// Whether it needs no jump to get from one hole to the other.
fn leads(rows: [List<Point>], way: [Pass], from: Point, to: Point) -> Bool {
  var needle = from
  for pass in way {
    if first_hole(rows, pass) != needle { return false }
    needle = last_hole(rows, pass)
  }

  needle == to
}
