// Everything that the needle does. The preview and every export are made from a Plan, and the
// claims on that type are the page's rules.
import ../geometry/point { Point, is_within }
import ../geometry/stroke { Stroke }
import ./design { Design }
import ./holes { StitchLength, has_no_spare_holes, holes_along }
import ./passes { Pass, settle, sews_each_once_or_twice, times_sewn }
import ./repeats { Repeats }
import ./row { are_holes_of, is_on_stroke }
import ./shifts { is_moved, moved }

// In a jump the needle is up, and a retrace is a stitch over one that's already there.
pub type Move = jump | stitch | retrace

pub data Step { move: Move, to: Point }

pub type Plan {
  pub readonly design: Design,
  pub readonly longest: StitchLength,
  // Each stroke has one row of holes, so a retrace lands exactly on the first line of stitches.
  pub readonly holes: List<List<Point>>,
  pub readonly passes: List<Pass>,
  pub readonly steps: List<Step>,
}
  // Every cleaned stroke is sewn at least once and never more than twice. The steps are those
  // passes, from hole to hole, with nothing added but jumps.
  claim sews_each_once_or_twice(@passes, @design.strokes.size)
  claim @holes.size == @design.strokes.size
  claim every i, stroke in @design.strokes { are_holes_of(@holes[i], stroke, @longest) }
  claim @steps == steps_for(@holes, @passes)
  // The needle crosses blank fabric only as a marked jump.
  claim every i, step in @steps {
    step.move is :jump or (i > 0 and are_next_holes(@steps[i - 1].to, step.to, @holes))
  }
  // No stitch exceeds the chosen length.
  claim every i in 1..@steps.size {
    @steps[i].move is :jump or is_within(@steps[i - 1].to, @steps[i].to, @longest)
  }
  // Nor are they shorter than they need be.
  claim every i, stroke in @design.strokes { has_no_spare_holes(@holes[i], stroke, @longest) }
  // Every step moves the needle. A row has at least two holes, so every pass does too.
  claim every i in 1..@steps.size { @steps[i - 1].to != @steps[i].to }
  // The needle never leaves the working area, even in a jump.
  claim every step in @steps { @design.area.has(step.to) }

// Whether two points are next to each other in one stroke's row of holes.
spec fn are_next_holes(a: Point, b: Point, rows: [List<Point>]) -> Bool {
  any row in rows {
    any i in 1..row.size {
      (row[i - 1] == a and row[i] == b) or (row[i - 1] == b and row[i] == a)
    }
  }
}

// Each pass stitches its stroke's holes in turn, after a jump if the needle isn't at the first.
pub spec fn steps_for(rows: [List<Point>], passes: [Pass]) -> [Step] {
  pass = passes.last() else return []
  earlier = passes[..passes.size - 1]
  before = steps_for(rows, earlier)
  row = rows.get(pass.stroke) else return before
  path = if pass.is_reversed { row.reversed() } else { row }
  start = path.first() else return before
  move: Move = if times_sewn(earlier, pass.stroke) > 0 { :retrace } else { :stitch }
  stitches = path[1..].map(to => Step { move, to })
  if before.last()?.to == start { return before + stitches }
  before + [Step { move: :jump, to: start }] + stitches
}

pub fn Plan.new(take design: Design, proposal: [Pass], longest: StitchLength) -> Plan {
  claim result.design == design and result.longest == longest
  claim if sews_each_once_or_twice(proposal, design.strokes.size) { result.passes == proposal }

  shared = shared_ends(design.strokes)
  rows = design.strokes.map(
    stroke => holes_along(stroke, longest, shares_ends: shared.has(stroke.ends()))
  )

  Plan.of_holes(design, rows, proposal, longest)
}

fn Plan.of_holes(
  take design: Design,
  take rows: List<List<Point>>,
  proposal: [Pass],
  longest: StitchLength,
) -> Plan {
  proved require rows.size == design.strokes.size
  proved require every i, stroke in design.strokes {
    are_holes_of(rows[i], stroke, longest) and has_no_spare_holes(rows[i], stroke, longest)
  }

  claim result.design == design and result.holes == rows and result.longest == longest
  claim if sews_each_once_or_twice(proposal, design.strokes.size) { result.passes == proposal }

  order = settle(proposal, design.strokes.size)
  steps = sew(rows, order)

  // Each hole is on its stroke, and so in the area.
  prove every i, stroke in design.strokes {
    every hole in rows[i] { is_on_stroke(hole, stroke) and design.area.has(hole) }
  }

  // A stitch goes between neighboring holes, and those are never too far apart.
  prove every a: Point, b: Point {
    if are_next_holes(a, b, rows) { is_within(a, b, longest) }
  }

  Plan { design, longest, holes: rows, passes: order, steps }
}

// The same holes, sewn by other passes.
pub fn Plan.resewn(self, proposal: [Pass]) -> Plan {
  claim result.design == @design and result.holes == @holes and result.longest == @longest
  claim if sews_each_once_or_twice(proposal, @design.strokes.size) { result.passes == proposal }

  Plan.of_holes(@design, @holes, proposal, @longest)
}

// A whole row, where each repeat is given the holes that the first has by itself.
pub fn Plan.repeating(first: Plan, repeats: Repeats, proposal: [Pass]) -> Plan {
  proved require first.design == repeats.first
  spec in_each = first.holes.size
  claim result.design == repeats.whole() and result.longest == first.longest
  claim every i, row in result.holes {
    is_moved(row, first.holes[i % in_each], i / in_each * repeats.fit.pitch)
  }

  design = repeats.whole()
  size = first.holes.size
  rows = List.filled_by(
    design.strokes.size,
    i => moved(first.holes[i % size], i / size * repeats.fit.pitch),
  )

  prove every i, stroke in design.strokes {
    are_holes_of(rows[i], stroke, first.longest)
      and has_no_spare_holes(rows[i], stroke, first.longest)
  } by {
    shifts.keeps_holes(
      rows[i],
      first.holes[i % size],
      stroke,
      first.design.strokes[i % size],
      i / size * repeats.fit.pitch,
      first.longest,
    )
  }

  Plan.of_holes(design, rows, proposal, first.longest)
}

// How many times each stroke is sewn.
pub fn Plan.times_each(self) -> List<Int> {
  claim result.size == @design.strokes.size
  claim every stroke, count in result { count == times_sewn(@passes, stroke) }

  var times = List.filled(@design.strokes.size, 0)
  for pass in @passes { times[pass.stroke] += 1 }

  times
}

// The pairs of points that more than one stroke joins.
fn shared_ends(strokes: [Stroke]) -> Set<(Point, Point)> {
  var seen = Set<(Point, Point)>(), shared = Set<(Point, Point)>()
  for stroke in strokes {
    if seen.has(stroke.ends()) { shared.add(stroke.ends()) } else { seen.add(stroke.ends()) }
  }

  shared
}

fn sew(rows: [List<Point>], order: [Pass]) -> List<Step> {
  proved require every row in rows { row.size >= 2 }
  proved require every row in rows {
    every i in 1..row.size { row[i - 1] != row[i] }
  }

  proved require every pass in order { pass.stroke < rows.size }
  claim result == steps_for(rows, order)
  claim every i in 1..result.size { result[i - 1].to != result[i].to }
  claim every i, step in result {
    step.move is :jump or (i > 0 and are_next_holes(result[i - 1].to, step.to, rows))
  }

  claim every step in result {
    any row in rows { row.has(step.to) }
  }

  var steps = List<Step>()
  var is_sewn = List.filled(rows.size, false)
  for done, pass in order {
    // The steps so far are those of the passes so far.
    invariant steps == steps_for(rows, order[..done])
    invariant every stroke in 0..rows.size {
      is_sewn[stroke] == (times_sewn(order[..done], stroke) > 0)
    }

    row = rows[pass.stroke]
    path = if pass.is_reversed { row.reversed() } else { copy row }
    move: Move = if is_sewn[pass.stroke] { :retrace } else { :stitch }
    if steps.last()?.to != path[0] { steps.push(Step { move: :jump, to: path[0] }) }
    steps.append(path[1..].map(to => Step { move, to }))
    is_sewn[pass.stroke] = true
  }

  steps
}
