import random
import ./geometry/point { Point }
import ./helpers/cleaning { cleaned }
import ./helpers/lines { line }
import ./helpers/tangles { tangle }
import ./rules/plan { Step }
import ./sheet/samples { Sample }

// A T that's 8 inches wide, with a stem of 2.
fn tee() -> Layout {
  strokes = [line([(0, 0), (40, 0)]), line([(40, 0), (80, 0)]), line([(40, 0), (40, 20)])]
  Layout(strokes, Area { width: 2_000_000, height: 100_000 }, 80_000)
}

fn summary_of(layout: Layout, allowance: Size?) -> Summary {
  summarize(layout.plan(allowance, :left_to_right, 3000) else panic("it's a small design"))
}

test "a T needs a cut, unless its stem may be retraced" {
  expect summary_of(tee(), 19_999) == Summary { stitches: 35, cuts: 1, sewn: 100_000, retraced: 0 }
  for allowance in [some(20_000), none] {
    expect summary_of(tee(), allowance)
      == Summary { stitches: 42, cuts: 0, sewn: 120_000, retraced: 20_000 }
  }
}

test "a design with too many stitches has no plan" {
  lines = List.filled_by(11, i => line([(0, i), (1000, i)]))
  layout = Layout(lines, Area { width: 2_000_000, height: 100_000 }, 2_000_000)
  expect layout.plan(none, :left_to_right, 200) is none
}

test "the way back counts toward the stitch limit, and may just reach it" {
  area = Area { width: 2_000_000, height: 100_000 }
  five = Layout(List.filled_by(5, i => line([(0, i), (1000, i)])), area, 2_000_000)
  six = Layout(List.filled_by(6, i => line([(0, i), (1000, i)])), area, 2_000_000)
  expect five.plan(none, :left_to_right, 200, goes_back: true) is not none
  expect six.plan(none, :left_to_right, 200, goes_back: true) is none
  expect six.plan(none, :left_to_right, 200) is not none
}

fn steps_by_thread(plan: Plan) -> List<List<Step>> {
  var threads = List<List<Step>>()
  for step in plan.steps {
    if step.move is :jump { threads.push([]) }
    threads[threads.size - 1].push(step)
  }

  threads
}

// The strokes of each thread, with one that it sews twice listed twice.
fn strokes_by_thread(plan: Plan) -> List<List<Size>> {
  var threads = List<List<Size>>(), needle: Point? = none
  for pass in plan.passes {
    drawn = plan.design.strokes[pass.stroke]
    sewn = if pass.is_reversed { drawn.reversed() } else { copy drawn }
    if needle != sewn.start() { threads.push([]) }
    threads[threads.size - 1].push(pass.stroke)
    needle = sewn.end()
  }

  threads
}

// Goes over all the strokes again and again, until no way gets any shorter.
fn least_length(strokes: [Stroke], from: Point, to: Point) -> Int? {
  var lengths = Map<Point, Int>(), is_settled = false
  lengths[from] = 0
  while not is_settled {
    is_settled = true
    for stroke in strokes {
      for (near, far) in [(stroke.start(), stroke.end()), (stroke.end(), stroke.start())] {
        length = (lengths.get(near) else continue) + stroke.length()
        if length < (lengths.get(far) else Int.max_value()) {
          lengths[far] = length
          is_settled = false
        }
      }
    }
  }

  lengths.get(to)
}

// Compares the plans with and without going back, and returns how many threads had no way.
fn expect_ways_back(layout: Layout, allowance: Size?, order: Order) -> Int {
  usual = layout.plan(allowance, order, 3000) else panic("it's a small design")
  longer = layout.plan(allowance, order, 3000, goes_back: true) else panic("it's a small design")
  (before, after) = (steps_by_thread(usual), steps_by_thread(longer))
  (sewn_before, sewn_after) = (strokes_by_thread(usual), strokes_by_thread(longer))
  expect after.size == before.size == layout.cuts(allowance) + 1

  strokes = layout.design.strokes
  var without = 0
  for i, thread in before {
    spare = sewn_before[i].filter(it => usual.passes.count(pass => pass.stroke == it) == 1)
    (home, stop) = (thread[0].to, thread[thread.size - 1].to)
    least = least_length(spare.map(it => copy strokes[it]), stop, home) else {
      expect after[i] == thread
      without += 1
      continue
    }

    way = sewn_after[i][sewn_before[i].size..]
    expect way.all(it => spare.has(it)) and way.sum(it => strokes[it].length()) == least
    expect after[i][..thread.size] == thread and after[i].last()?.to == home
    expect after[i][thread.size..].all(
      step => step.move is :retrace and thread.any(it => it.to == step.to)
    )
  }

  without
}

test "each thread of a tangle goes back by the shortest way that needs no third pass" (
  order: Order,
) {
  var without = 0
  for seed in 0..150 {
    var dice = random.new(seed)
    strokes = tangle(edit dice, 1 + dice.below(30), 2 + dice.below(6))
    layout = Layout(strokes, Area { width: 50_000, height: 50_000 }, 50_000)
    expect expect_ways_back(layout, 0, order) == 0 and expect_ways_back(layout, none, order) == 0
    without += expect_ways_back(layout, dice.below(30_000), order)
  }

  expect without > 0
}

test "so does each thread of a sample" (sample: Sample) {
  strokes = cleaned(sample.sketch().strokes)
  layout = Layout(strokes, Area { width: 200_000, height: 150_000 }, 180_000)
  expect expect_ways_back(layout, each(some(0), none), :nearest_next) == 0
  _ = expect_ways_back(layout, 15_000, :center_out)
}
