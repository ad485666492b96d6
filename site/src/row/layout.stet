// The stages from a motif to the plan for a row of it.
import vectors { vec2 }
import ../geometry/bounds { Bounds }
import ../geometry/point { Point }
import ../geometry/stroke { Stroke }
import ../geometry/vector { apart, nearest_point }
import ../obstacle { Obstacle }
import ../quilt { most_stitches }
import ../route/network { Network }
import ../route/order { Order }
import ../route/row_order { RowOrder, row_order }
import ../route/row_savings { Course, RowSavings }
import ../rules/design { Area, Side }
import ../rules/holes { StitchLength }
import ../rules/repeats { Repeats }
import ../rules/row_plan { RowPlan }
import ../rules/turning { Marks }
import ./motif { Motif }
import ./pile_ups { PileUp, pile_ups }

// The slow part of planning, which doesn't depend on the allowance, the order or the stitch.
pub type RowLayout {
  pub readonly repeats: Repeats,
  pub readonly pile_ups: List<PileUp>,
  marks: Marks,
  // These are of the first repeat.
  network: Network,
  course: Course,
  savings: RowSavings,
}

pub fn RowLayout.new(motif: Motif, area: Area, length: Side, height: Side) -> RowLayout {
  claim if succeeds {
    motif.is_connected
      and some(result.repeats) == Repeats(motif.strokes, motif.marks, area, length, height)
  }

  if not motif.is_connected { fail Obstacle.marks_unconnected }
  repeats =
    Repeats(motif.strokes, motif.marks, area, length, height) else fail Obstacle.marks_too_close
  network = Network(repeats.first.strokes)
  course = Course {
    entry: network.node_at(repeats.mark(0)),
    exit: network.node_at(repeats.mark(1)),
    count: repeats.fit.count,
  }

  RowLayout {
    pile_ups: pile_ups(motif.strokes, motif.marks, repeats.fit),
    savings: RowSavings(network, course),
    repeats,
    marks: motif.marks,
    network,
    course,
  }
}

pub fn RowLayout.extent(self) -> Bounds {
  first = bounds.of(@repeats.first.strokes)
  Bounds { ..first, right: first.right + (@course.count - 1) * @repeats.fit.pitch }
}

// How many times as large as on the sheet the motif is sewn.
pub fn RowLayout.enlargement(self) -> F64 {
  F64(@repeats.fit.pitch) / apart(@marks.entry, @marks.exit)
}

// The lines to show when there's no plan. There are none if no stitch could be long enough for one.
pub fn RowLayout.lines(self) -> List<Stroke> {
  if @has_too_many_strokes() { [] } else { @repeats.whole().strokes }
}

// Everywhere in the row that thread would pile up.
pub fn RowLayout.piled_lines(self) -> List<Stroke> {
  if @has_too_many_strokes() { return [] }
  var lines = List<Stroke>()
  for pile_up in @pile_ups {
    for repeat in 0..@course.count {
      if not 0 <= repeat + pile_up.offset < @course.count { continue }
      for line in pile_up.lines {
        lines.push(Stroke { points: [line.from, line.to].map(it => @place_of(it, repeat)) })
      }
    }
  }

  lines
}

fn RowLayout.has_too_many_strokes(self) -> Bool {
  @course.count * @network.lengths.size > most_stitches
}

fn RowLayout.place_of(self, on_sheet: Point, repeat: Int) -> Point {
  turned = vec2(F64(@marks.along(on_sheet)), F64(@marks.below(on_sheet)))
    / apart(@marks.entry, @marks.exit)
  nearest_point(vector.of(@repeats.mark(repeat)) + turned * @enlargement())
}

// An allowance of none accepts any length.
pub fn RowLayout.cuts(self, allowance: Size?) -> Int {
  @savings.best(@network, allowance else Int.max_value()).cuts
}

pub fn RowLayout.plan(self, allowance: Size?, order: Order, stitch: StitchLength) -> RowPlan {
  claim if succeeds {
    result.repeats == @repeats and result.whole.longest == stitch and @pile_ups.is_empty()
  }

  if not @pile_ups.is_empty() { fail Obstacle.pile_up }
  is_retraced = @savings.best(@network, allowance else Int.max_value()).is_retraced

  // A row can have very many short strokes, and each takes a whole stitch.
  var stitches = 0
  for stroke, length in @network.lengths {
    stitches += length.ceil_div(stitch) * if is_retraced[stroke] { 2 } else { 1 }
  }

  if stitches * @course.count > most_stitches { fail Obstacle.too_many_stitches_in_row }
  RowOrder { lead, others } = row_order(@network, @course, is_retraced, order, @repeats.first.area)
  RowPlan(@repeats, lead, others, stitch)
}
