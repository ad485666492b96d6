import random
import ../helpers/lines { line }
import ../helpers/tangles { course_in, tangle }
import ./row_savings { RowSavings }

const area = Area { width: 100_000, height: 10_000 }

test "a ring's second thread crosses the whole row, from the end where the first didn't stop" (
  order: Order,
) {
  ring = Network([line([(0, 40), (30, 0), (60, 40)]), line([(60, 40), (30, 90), (0, 40)])])
  expect row_order(ring, Course { entry: 0, exit: 1, count: 3 }, [false, false], order, area)
    == RowOrder {
      lead: [Pass { stroke: 0 }],
      others: [1, 3, 5].map(stroke => Pass { stroke, is_reversed: true }),
    }
}

test "a row's order retraces just what was chosen, and has the cuts that were promised" (
  order: Order,
) {
  for seed in 0..150 {
    var dice = random.new(seed)
    network = Network(tangle(edit dice, 1 + dice.below(25), 5))
    course = course_in(network, edit dice) else continue
    if network.nodes[course.exit].x <= network.nodes[course.entry].x { continue }
    best = RowSavings(network, course).best(network, dice.below(2) * dice.below(6000))
    RowOrder { lead, others } = row_order(network, course, best.is_retraced, order, area)
    expect ends_of(network, lead) == (course.entry, course.exit)
    for i in 1..lead.size { expect network.to(lead[i - 1]) == network.from(lead[i]) }

    size = network.lengths.size
    for stroke in 0..course.count * size {
      expect lead.count(it => it.stroke == stroke % size) + others.count(it => it.stroke == stroke)
        == if best.is_retraced[stroke % size] { 2 } else { 1 }
    }

    var cuts = min(others.size, 1)
    for i in 1..others.size {
      if start_of(network, course, backward(others[i - 1]))
          != start_of(network, course, others[i]) {
        cuts += 1
      }
    }

    expect cuts == best.cuts
  }
}

// As a repeat and a node, with each exit as the next repeat's entry.
fn start_of(network: Network, course: Course, pass: Pass) -> (Int, Size) {
  size = network.lengths.size
  (repeat, node) = (pass.stroke / size, network.from(Pass { ..pass, stroke: pass.stroke % size }))
  if node == course.exit { (repeat + 1, course.entry) } else { (repeat, node) }
}
