import random
import ../geometry/point { Point, inch }
import ../helpers/cleaning { cleaned }
import ../helpers/lines { at, line }
import ../helpers/tangles { tangle }
import ../output/files { threads_of }
import ../quilt { summarize }
import ../rules/plan { Plan }
import ../sheet/samples { Sample }

const area = Area { width: 70 * inch, height: 15 * inch }

fn row_of(motif: Motif?, length: Side = 60 * inch, height: Side = 4 * inch) -> RowLayout {
  RowLayout(motif else panic("there are lines"), area, length, height)
}

// Each stitch, by its two holes in order, and how many times it's sewn.
fn stitches_of(plan: Plan) -> Map<(Point, Point), Int> {
  var times = Map<(Point, Point), Int>()
  for i in 1..plan.steps.size {
    if plan.steps[i].move is :jump { continue }
    (a, b) = (plan.steps[i - 1].to, plan.steps[i].to)
    times.get_or_insert(if (a.x, a.y) < (b.x, b.y) { (a, b) } else { (b, a) }, 0) += 1
  }

  times
}

// This reads only the needle's steps.
fn expect_a_good_row(row: RowLayout, allowance: Size?, order: Order) {
  plan = row.plan(allowance, order, 3000)
  (count, pitch) = (row.repeats.fit.count, row.repeats.fit.pitch)
  threads = threads_of(plan.whole)
  first = threads[0]
  expect threads.size - 1 == row.cuts(allowance)
  expect first[0] == row.repeats.entry
    and first.last() == at(first[0].x + count * pitch, first[0].y)
  expect (first.size - 1) % count == 0
  in_each = (first.size - 1) / count
  for i in in_each..first.size { expect first[i] == first[i - in_each].moved(pitch) }

  // Taking away the leftmost stitch and its copies, again and again, leaves nothing.
  var left = stitches_of(plan.whole)
  for (a, b) in left.keys().sorted_by(((a, _)) => a.x) {
    times = copy left[(a, b)]
    expect times >= 0
    if times == 0 { continue }
    for repeat in 0..count {
      left.get_or_insert((a.moved(repeat * pitch), b.moved(repeat * pitch)), 0) -= times
    }
  }

  expect left.all((_, times) => times == 0)
  expect (plan.one_repeat() is not none) == (threads.size == 1)
  if plan.one_repeat() is some(alone) { expect alone.steps == plan.whole.steps[..=in_each] }
}

test "any row has one thread across it, repeats that are alike, and the cuts that were foretold" (
  order: Order,
) {
  set_time_limit(120s)
  var planned = 0
  for seed in 0..40 {
    var dice = random.new(seed)
    strokes = tangle(edit dice, 1 + dice.below(14), 4)
    moved = if seed % 2 == 0 { some(at(dice.below(4000), dice.below(4000))) } else { none }
    motif = Motif(strokes, exit: moved) else panic("there are lines")
    row = RowLayout(motif, area, inch + dice.below(9 * inch), inch + dice.below(inch)) catch _ {
      continue
    }

    if not row.pile_ups.is_empty() { continue }
    planned += 1
    for allowance in [some(0), some(dice.below(3 * inch)), none] {
      expect_a_good_row(row, allowance, order)
    }
  }

  expect planned >= 20
}

test "so has a row of a sample" {
  strokes = cleaned(each(Sample.dahlia, Sample.fern).sketch().strokes)
  expect_a_good_row(row_of(Motif(strokes), 18 * inch), each(some(0), none), :nearest_next)
}

test "repeats whose lines meet end to end are still joined only at the marks" (order: Order) {
  rails = Motif([line([(0, 0), (600, 0)]), line([(0, 400), (600, 400)])])
  expect row_of(rails).cuts(none) == 10
  expect_a_good_row(row_of(rails), none, order)
}

test "the stitch limit is for the whole row, where even the shortest stroke takes one" {
  teeth = List.filled_by(999, i => line([(i * 100, 0), (i * 100, 100)]))
  comb = Motif([line([(0, 100_000), (100_000, 100_000)])] + teeth)
  wide = Area { width: 200 * inch, height: inch }
  rows = [100, 101].map(
    length => RowLayout(comb else panic("there are lines"), wide, length * inch, inch)
  )
  expect rows.map(row => row.repeats.fit.count) == [100, 101]
  expect rows[1].plan(none, :nearest_next, inch) fails Obstacle.too_many_stitches_in_row
  expect summarize(rows[0].plan(none, :nearest_next, inch).whole).cuts == 99_900
}
