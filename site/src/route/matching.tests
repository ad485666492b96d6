import random

// The least cost of making this many pairs from the vertices in `free`, by trying every way.
fn least_cost(links: [Link], free: [Size], pairs: Int) -> Int? {
  if pairs == 0 { return 0 }
  if free.size < 2 * pairs { return none }
  var best = least_cost(links, free[1..], pairs)
  for link in links {
    if link.a != free[0] or not free.has(link.b) { continue }
    rest = least_cost(links, free[1..].filter(it => it != link.b), pairs - 1) else continue
    best = min(link.cost + rest, best else link.cost + rest)
  }

  best
}

fn cost_of(matching: Matching, links: [Link]) -> Int {
  links.filter(link => matching.mates[link.a] == link.b).sum(link => link.cost)
}

test "a pair is broken up when that makes two pairs cheaper" {
  links: List<Link> = [
    Link { a: 0, b: 1, cost: 5 },
    Link { a: 1, b: 2, cost: 4 },
    Link { a: 2, b: 3, cost: 5 },
    Link { a: 0, b: 3, cost: 14 },
  ]

  var matching = Matching(4, links)
  expect matching.add_pair() == 4 and matching.mates == [none, 2, 1, none]
  expect matching.add_pair() == 6 and matching.mates == [1, 0, 3, 2]
  expect matching.add_pair() is none
}

// Few different costs make ties, and sparse links make long rings.
test "each number of pairs costs the least that it can" {
  for seed in 0..1500 {
    var dice = random.new(seed)
    (count, costs, sparseness) = (2 + dice.below(9), 2 + dice.below(30), 1 + dice.below(3))
    var links = List<Link>()
    for b in 0..count {
      for a in 0..b {
        if dice.below(sparseness) == 0 { links.push(Link { a, b, cost: dice.below(costs) }) }
      }
    }

    everyone: List<Size> = List.filled_by(count, i => i)
    var matching = Matching(count, links), total = 0, pairs = 0
    while matching.add_pair() is some(cost) {
      total += cost
      pairs += 1
      expect matching.mates.count(mate => mate is not none) == 2 * pairs
      expect cost_of(matching, links) == total and least_cost(links, everyone, pairs) == total
    }

    expect least_cost(links, everyone, pairs + 1) is none
  }
}
