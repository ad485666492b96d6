// Measures where lines lie along each other. It shares nothing with the code that removes doubles.
import vectors { vec2 }
import ../geometry/stroke { Stroke }
import ../geometry/vector { Vector }
import ../rules/plan { Plan }

data Line { from: Vector, to: Vector }

// How far along a line something starts and stops.
data Stretch { from: F64, to: F64 }

fn Line.length(self) -> F64 { (@to - @from).length() }

fn Line.leads_to(self, next: Line) -> Bool {
  @to == next.from and (@to - @from).dot(next.to - next.from) > 0.0
}

// The stretch of this line that has the other within `width` to its side, and within 10 degrees.
fn Line.beside(self, other: Line, width: F64) -> Stretch? {
  if min(other.from.y, other.to.y) - width > max(@from.y, @to.y) { return none }
  if max(other.from.y, other.to.y) + width < min(@from.y, @to.y) { return none }
  ahead = (@to - @from).normalize_or_zero()
  (start, step) = (other.from - @from, other.to - other.from)
  if step.normalize_or_zero().dot(ahead).abs() < 0.985 { return none }

  // These are the shares of the other line's length at which it's `width` to either side.
  (aside, drift) = (ahead.cross(start), ahead.cross(step) + 1e-9)
  (left, right) = ((-width - aside) / drift, (width - aside) / drift)
  (enters, leaves) = (max(min(left, right), 0.0), min(max(left, right), 1.0))
  (a, b) = (ahead.dot(start + step * enters), ahead.dot(start + step * leaves))
  stretch = Stretch { from: max(min(a, b), 0.0), to: min(max(a, b), @length()) }
  if enters < leaves and stretch.from < stretch.to { stretch } else { none }
}

// For each line, the stretches where others are beside it.
fn neighbors(lines: [Line], width: F64) -> List<List<Stretch>> {
  var found = List.filled(lines.size, List<Stretch>())
  order = List.filled_by(lines.size, i => i).sorted_by(i => min(lines[i].from.x, lines[i].to.x))
  for rank, a in order {
    for b in order[rank + 1..] {
      if min(lines[b].from.x, lines[b].to.x) > max(lines[a].from.x, lines[a].to.x) + width { break }
      if lines[a].beside(lines[b], width) is some(stretch) { found[a].push(stretch) }
      if lines[b].beside(lines[a], width) is some(stretch) { found[b].push(stretch) }
    }
  }

  found
}

// The furthest that any stroke goes with a line beside it all the way, within `width`.
pub fn longest_overlap(strokes: [Stroke], width: F64) -> F64 {
  var lines = List<Line>()
  for stroke in strokes {
    points = stroke.points.map(point => vec2(F64(point.x), F64(point.y)))
    for i in 1..points.size { lines.push(Line { from: points[i - 1], to: points[i] }) }
  }

  // The lines are laid end to end, with a break wherever one doesn't carry on from the last.
  var longest = 0.0, walked = 0.0, run = Stretch { from: 0.0, to: 0.0 }
  for i, stretches in neighbors(lines, width) {
    if i > 0 and not lines[i - 1].leads_to(lines[i]) { walked += 1000.0 }
    for stretch in stretches.sorted_by(it => it.from) {
      if walked + stretch.from > run.to + 20.0 { run.from = walked + stretch.from }
      run.to = max(run.to, walked + stretch.to)
      longest = max(longest, run.to - run.from)
    }

    walked += lines[i].length()
  }

  longest
}

// How much of the fabric's line gets three or more rows of thread, within a hundredth of an inch.
pub fn sewn_three_times(plan: Plan) -> F64 {
  holes = plan.steps.map(step => vec2(F64(step.to.x), F64(step.to.y)))
  var stitches = List<Line>(), length = 0.0
  for i in 1..holes.size {
    if plan.steps[i].move is not :jump { stitches.push(Line { from: holes[i - 1], to: holes[i] }) }
  }

  for i, stretches in neighbors(stitches, 100.0) {
    middle = stitches[i].length() / 2.0
    rows = 1 + stretches.count(stretch => stretch.from <= middle < stretch.to)
    if rows >= 3 { length += stitches[i].length() / F64(rows) }
  }

  length
}
