import random
import ../geometry/stroke { Stroke }
import ../geometry/vector { apart }
import ../helpers/lines { at, line }
import ../helpers/tangles { tangle }
import ./savings { Savings }

const area = Area { width: 10_000, height: 10_000 }

// Where each pass begins, with nothing retraced.
fn starts(strokes: [Stroke], order: Order) -> List<Point> {
  network = Network(strokes)
  passes = sewing_order(network, List.filled(strokes.size, false), order, area)
  passes.map(pass => network.nodes[network.from(pass)])
}

test "each order begins each thread where it says" {
  strokes = [
    line([(9000, 500), (8000, 100)]),
    line([(100, 9000), (100, 9500)]),
    line([(4000, 5000), (1000, 1000)]),
  ]

  expect starts(strokes, :left_to_right) == [at(100, 9000), at(1000, 1000), at(8000, 100)]
  expect starts(strokes, :top_to_bottom) == [at(8000, 100), at(1000, 1000), at(100, 9000)]
  expect starts(strokes, :center_out) == [at(4000, 5000), at(8000, 100), at(100, 9000)]
  expect starts(strokes, :nearest_next) == [at(1000, 1000), at(100, 9000), at(8000, 100)]
}

test "a ring is begun at whichever of its corners suits the order" {
  ring = [line([(5, 0), (9, 9)]), line([(9, 9), (0, 8)]), line([(0, 8), (5, 0)])]
  expect starts(ring, :left_to_right) == [at(0, 8), at(5, 0), at(9, 9)]
}

test "the needle goes straight on at a crossing" {
  figure_of_eight = [
    line([(0, 0), (5, 5)]),
    line([(5, 5), (9, 0)]),
    line([(5, 5), (9, 9)]),
    line([(5, 5), (0, 9)]),
    line([(9, 9), (9, 0)]),
    line([(0, 9), (0, 0)]),
  ]

  expect starts(figure_of_eight, :nearest_next)
    == [at(0, 0), at(5, 5), at(9, 9), at(9, 0), at(5, 5), at(0, 9)]
}

test "the order retraces just what was chosen, and has the cuts that were promised" (order: Order) {
  for seed in 0..100 {
    var dice = random.new(seed)
    network = Network(tangle(edit dice, 1 + dice.below(40), 6))
    (savings, allowance) = (Savings(network), dice.below(6000))
    is_retraced = savings.retraced(allowance)
    passes = sewing_order(network, is_retraced, order, area)
    for stroke, is_twice in is_retraced {
      expect passes.count(pass => pass.stroke == stroke) == if is_twice { 2 } else { 1 }
    }

    var cuts = 0
    for i in 1..passes.size {
      if network.from(passes[i]) != network.to(passes[i - 1]) { cuts += 1 }
    }

    expect cuts == savings.cuts(allowance)
  }
}

// Looks at every opening for each thread.
fn plain_order(network: Network, threads: [Trail], order: Order) -> List<Pass> {
  var openings = List<Opening>(), passes = List<Pass>(), needle = at(0, 0)
  for i, trail in threads { openings.append(openings_of(network, trail, i)) }
  while openings.min_by(it => (lead(order, it.point), apart(it.point, needle))) is some(best) {
    Opening { trail, skipped, .. } = copy best
    passes.append(begun_at(threads[trail], skipped))
    needle = network.nodes[network.to(passes[passes.size - 1])]
    openings.retain(opening => opening.trail != trail)
  }

  passes
}

table lead(order: Order, point: Point) -> F64 {
  :nearest_next  | _ => 0.0
  :left_to_right | _ => F64(point.x)
  :top_to_bottom | _ => F64(point.y)
  :center_out    | _ => apart(point, at(5000, 5000))
}

test "the order is the one that's found by looking at every opening, ties and all" (order: Order) {
  for seed in 0..100 {
    var dice = random.new(seed)
    network = Network(tangle(edit dice, 1 + dice.below(60), 11))
    threads = trails(network, List.filled(network.lengths.size, false))
    expect in_order(network, threads, order, area, none) == plain_order(network, threads, order)
  }
}

test "a thread isn't begun where the last one stopped, if there's anywhere else" (order: Order) {
  (first, back) = (Pass { stroke: 0 }, Pass { stroke: 0, is_reversed: true })
  open = Network([line([(4000, 4000), (9000, 9000)])])
  expect in_order(open, [[first]], order, area, at(4000, 4000)) == [back]
  ring = Network([line([(4000, 4000), (9000, 9000), (9000, 0), (4000, 4000)])])
  expect in_order(ring, [[first]], order, area, at(4000, 4000)) == [first]
}
