// Everything that the needle does. The preview and every export are made from a Plan, and the
// claims on that type are the page's rules.
import ../geometry/point { Point, is_within }
import ../geometry/stroke { Stroke }
import ./design { Design }
import ./holes { StitchLength, has_no_spare_holes, holes_along }
import ./passes { Pass, settle, sews_each_once_or_twice, times_sewn }
import ./repeats { Repeats }
import ./shifts { is_moved, moved }
import ./stitching { are_holes_of, is_on_stroke }

// In a jump the needle is up, and a retrace is a stitch over one that's already there.
pub type Move = jump | stitch | retrace

pub data Step { move: Move, to: Point }

pub type Plan {
  pub readonly design: Design,
  pub readonly longest: StitchLength,
  // A stroke has the same holes for each pass, so a retrace lands exactly on the first line of
  // stitches.
  pub readonly holes: List<List<Point>>,
  pub readonly passes: List<Pass>,
  pub readonly steps: List<Step>,
}
  // Every cleaned stroke is sewn at least once and never more than twice. The steps are those
  // passes, from hole to hole, with nothing added but jumps.
  claim sews_each_once_or_twice(@passes, @design.strokes.size)
  claim @holes.size == @design.strokes.size
  claim every i, stroke in @design.strokes { are_holes_of(@holes[i], stroke, @longest) }
  claim @steps == steps_for(@holes, @passes)
  // The needle crosses blank fabric only as a marked jump.
  claim every i, step in @steps {
    step.move is :jump or (i > 0 and are_next_holes(@steps[i - 1].to, step.to, @holes))
  }
  // No stitch exceeds the chosen length.
  claim every i in 1..@steps.size {
    @steps[i].move is :jump or is_within(@steps[i - 1].to, @steps[i].to, @longest)
  }
  // Nor are they shorter than they need be.
  claim every i, stroke in @design.strokes { has_no_spare_holes(@holes[i], stroke, @longest) }
  // Every step moves the needle. A stroke has at least two holes, so every pass does too.
  claim every i in 1..@steps.size { @steps[i - 1].to != @steps[i].to }
  // The needle never leaves the working area, even in a jump.
  claim every step in @steps { @design.area.has(step.to) }

// Whether two points are next to each other among one stroke's holes.
spec fn are_next_holes(a: Point, b: Point, holes: [List<Point>]) -> Bool {
  any stroke_holes in holes {
    any i in 1..stroke_holes.size {
      (stroke_holes[i - 1] == a and stroke_holes[i] == b)
        or (stroke_holes[i - 1] == b and stroke_holes[i] == a)
    }
  }
}

// Each pass stitches its stroke's holes in turn, after a jump if the needle isn't at the first.
pub spec fn steps_for(holes: [List<Point>], passes: [Pass]) -> [Step] {
  pass = passes.last() else return []
  earlier = passes[..passes.size - 1]
  before = steps_for(holes, earlier)
  stroke_holes = holes.get(pass.stroke) else return before
  path = if pass.is_reversed { stroke_holes.reversed() } else { stroke_holes }
  start = path.first() else return before
  move: Move = if times_sewn(earlier, pass.stroke) > 0 { :retrace } else { :stitch }
  stitches = path[1..].map(to => Step { move, to })
  if before.last()?.to == start { return before + stitches }
  before + [Step { move: :jump, to: start }] + stitches
}

pub fn Plan.new(take design: Design, proposal: [Pass], longest: StitchLength) -> Plan {
  claim result.design == design and result.longest == longest
  claim if sews_each_once_or_twice(proposal, design.strokes.size) { result.passes == proposal }

  shared = shared_ends(design.strokes)
  holes = design.strokes.map(
    stroke => holes_along(stroke, longest, shares_ends: shared.has(stroke.ends()))
  )

  Plan.of_holes(design, holes, proposal, longest)
}

fn Plan.of_holes(
  take design: Design,
  take holes: List<List<Point>>,
  proposal: [Pass],
  longest: StitchLength,
) -> Plan {
  proved require holes.size == design.strokes.size
  proved require every i, stroke in design.strokes {
    are_holes_of(holes[i], stroke, longest) and has_no_spare_holes(holes[i], stroke, longest)
  }

  claim result.design == design and result.holes == holes and result.longest == longest
  claim if sews_each_once_or_twice(proposal, design.strokes.size) { result.passes == proposal }

  order = settle(proposal, design.strokes.size)
  steps = sew(holes, order)

  // Each hole is on its stroke, and so in the area.
  prove every i, stroke in design.strokes {
    every hole in holes[i] { is_on_stroke(hole, stroke) and design.area.has(hole) }
  }

  // A stitch goes between neighboring holes, and those are never too far apart.
  prove every a: Point, b: Point {
    if are_next_holes(a, b, holes) { is_within(a, b, longest) }
  }

  Plan { design, longest, holes, passes: order, steps }
}

// The same holes, sewn by other passes.
pub fn Plan.resewn(self, proposal: [Pass]) -> Plan {
  claim result.design == @design and result.holes == @holes and result.longest == @longest
  claim if sews_each_once_or_twice(proposal, @design.strokes.size) { result.passes == proposal }

  Plan.of_holes(@design, @holes, proposal, @longest)
}

// A whole row, where each repeat is given the holes that the first has by itself.
pub fn Plan.repeating(first: Plan, repeats: Repeats, proposal: [Pass]) -> Plan {
  proved require first.design == repeats.first
  spec in_each = first.holes.size
  claim result.design == repeats.whole() and result.longest == first.longest
  claim every i, stroke_holes in result.holes {
    is_moved(stroke_holes, first.holes[i % in_each], i / in_each * repeats.fit.pitch)
  }

  design = repeats.whole()
  size = first.holes.size
  holes = List.filled_by(
    design.strokes.size,
    i => moved(first.holes[i % size], i / size * repeats.fit.pitch),
  )

  prove every i, stroke in design.strokes {
    are_holes_of(holes[i], stroke, first.longest)
      and has_no_spare_holes(holes[i], stroke, first.longest)
  } by {
    shifts.keeps_holes(
      holes[i],
      first.holes[i % size],
      stroke,
      first.design.strokes[i % size],
      i / size * repeats.fit.pitch,
      first.longest,
    )
  }

  Plan.of_holes(design, holes, proposal, first.longest)
}

// How many times each stroke is sewn.
pub fn Plan.times_each(self) -> List<Int> {
  claim result.size == @design.strokes.size
  claim every stroke, count in result { count == times_sewn(@passes, stroke) }

  var times = List.filled(@design.strokes.size, 0)
  for pass in @passes { times[pass.stroke] += 1 }

  times
}

// The pairs of points that more than one stroke joins.
fn shared_ends(strokes: [Stroke]) -> Set<(Point, Point)> {
  var seen = Set<(Point, Point)>(), shared = Set<(Point, Point)>()
  for stroke in strokes {
    if seen.has(stroke.ends()) { shared.add(stroke.ends()) } else { seen.add(stroke.ends()) }
  }

  shared
}

fn sew(holes: [List<Point>], order: [Pass]) -> List<Step> {
  proved require every stroke_holes in holes { stroke_holes.size >= 2 }
  proved require every stroke_holes in holes {
    every i in 1..stroke_holes.size { stroke_holes[i - 1] != stroke_holes[i] }
  }

  proved require every pass in order { pass.stroke < holes.size }
  claim result == steps_for(holes, order)
  claim every i in 1..result.size { result[i - 1].to != result[i].to }
  claim every i, step in result {
    step.move is :jump or (i > 0 and are_next_holes(result[i - 1].to, step.to, holes))
  }

  claim every step in result {
    any stroke_holes in holes { stroke_holes.has(step.to) }
  }

  var steps = List<Step>()
  var is_sewn = List.filled(holes.size, false)
  for done, pass in order {
    // The steps so far are those of the passes so far.
    invariant steps == steps_for(holes, order[..done])
    invariant every stroke in 0..holes.size {
      is_sewn[stroke] == (times_sewn(order[..done], stroke) > 0)
    }

    stroke_holes = holes[pass.stroke]
    path = if pass.is_reversed { stroke_holes.reversed() } else { copy stroke_holes }
    move: Move = if is_sewn[pass.stroke] { :retrace } else { :stitch }
    if steps.last()?.to != path[0] { steps.push(Step { move: :jump, to: path[0] }) }
    steps.append(path[1..].map(to => Step { move, to }))
    is_sewn[pass.stroke] = true
  }

  steps
}
