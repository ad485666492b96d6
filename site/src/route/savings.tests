import random
import ../geometry/stroke { Stroke }
import ../helpers/lines { line }
import ../helpers/tangles { tangle }

test "a comb's cuts are saved shortest tooth first" {
  comb = Network([
    line([(0, 0), (100, 0)]),
    line([(100, 0), (200, 0)]),
    line([(200, 0), (300, 0)]),
    line([(100, 0), (100, 30)]),
    line([(200, 0), (200, 50)]),
  ])

  savings = Savings(comb)
  expect [0, 29, 30, 49, 50, 9999].map(it => savings.cuts(it)) == [2, 2, 1, 1, 0, 0]
  expect savings.retraced(30) == [false, false, false, true, false]
  expect savings.retraced(50) == [false, false, false, true, true]
}

test "no retracing joins two islands, and a loop needs none" {
  savings = Savings(Network([line([(0, 0), (9, 0)]), line([(0, 5), (9, 5), (9, 9), (0, 5)])]))
  expect savings.cuts(9999) == 1 and savings.retraced(9999) == [false, false]
  expect Savings(Network([])).cuts(0) == 0
}

// Each burst has an odd number of ends, and all of their nearest offers are from each other.
test "loose ends are tied across the drawing when there are none left nearby" {
  var strokes = List<Stroke>()
  for (x, y) in [(1000, 1000), (99_000, 1000), (1000, 99_000), (99_000, 99_000)] {
    strokes.push(line([(50_000, 50_000), (x, y)]))
    for ray in 0..offers + 1 { strokes.push(line([(x, y), (x + ray, y + 100)])) }
  }

  expect Savings(Network(strokes)).cuts(Int.max_value()) == 0
}

fn cuts_with(network: Network, is_retraced: [Bool]) -> Int {
  threads = network.islands().sum(island => {
    loose =
      island.count(node => network.exits[node].count(it => not is_retraced[it.stroke]) % 2 == 1)
    max(loose / 2, 1)
  })

  threads - 1
}

// What a choice costs a quilter who would retrace `allowance` to save a cut.
fn burden(network: Network, is_retraced: [Bool], allowance: Int) -> Int {
  var total = cuts_with(network, is_retraced) * allowance
  for stroke, length in network.lengths {
    if is_retraced[stroke] { total += length }
  }

  total
}

test "in a small drawing, no other choice of strokes is better" {
  for seed in 0..300 {
    var dice = random.new(seed)
    network = Network(tangle(edit dice, 1 + dice.below(9), 3))
    (count, allowance) = (network.lengths.size, dice.below(4000))
    savings = Savings(network)
    chosen = savings.retraced(allowance)
    expect savings.cuts(allowance) == cuts_with(network, chosen)
    for choice in 0..1 << count {
      other = List.filled_by(count, stroke => (choice >> stroke) % 2 == 1)
      expect burden(network, chosen, allowance) <= burden(network, other, allowance)
    }
  }
}

test "in a large one, the allowance is kept to, and enough of it leaves one thread to an island" {
  for seed in 0..20 {
    var dice = random.new(seed)
    network = Network(tangle(edit dice, 300, 15))
    savings = Savings(network)
    expect savings.cuts(Int.max_value()) == network.islands().size - 1
    for allowance in [0, 2000, 5000, 9000, 1_000_000] {
      chosen = savings.retraced(allowance)
      expect savings.cuts(allowance) == cuts_with(network, chosen)
      expect burden(network, chosen, allowance) <= savings.cuts(0) * allowance
    }
  }
}
