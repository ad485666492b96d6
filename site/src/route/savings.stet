// Which strokes to retrace.
//
// The needle leaves a node as often as it arrives, except where the thread starts or stops. So a
// node where an odd number of strokes meet is a loose end, and each two of them need a thread of
// their own. Retracing a way from one loose end to another ties both off, and saves a cut.
import graph
import ./matching { Link, Matching }
import ./network { Network }

// Each loose end is offered this many others to be tied to. On an island with no more than that,
// the choice is the best there is.
const offers = 12

// One cut saved, for `cost` more retracing. Each stroke in `changes` goes from being sewn once to
// twice or back, since the cheapest way to save a cut may rearrange what's already retraced.
pub data Saving { cost: Int, changes: List<Size> }

// Every cut that retracing can save, cheapest first.
pub type Savings { all: List<Saving>, stroke_count: Size, threads_without: Int }

// `fixed` is the two nodes that one thread has to start and stop at, if there are any.
pub fn Savings.new(network: Network, fixed: List<Size> = []) -> Savings {
  var all = List<Saving>(), threads = 0
  var search = graph.Search.new(network.nodes.size)
  for island in network.islands() {
    loose_ends =
      island.filter(node => (network.exits[node].size + fixed.count(it => it == node)) % 2 == 1)
    has_fixed = fixed.any(node => island.has(node))
    needed = if has_fixed { loose_ends.size / 2 + 1 } else { max(loose_ends.size / 2, 1) }
    threads += needed
    if needed > 1 {
      all.append(island_savings(network, loose_ends, needed - 1, edit search))
    }
  }

  all.sort_by(saving => saving.cost)
  Savings { all, stroke_count: network.lengths.size, threads_without: threads }
}

// How many cuts are left if up to `allowance` may be retraced to save each one. The thread's last
// end isn't counted.
pub fn Savings.cuts(self, allowance: Int) -> Int {
  max(@threads_without - 1, 0) - @all.count(saving => saving.cost <= allowance)
}

// Whether to retrace each stroke.
pub fn Savings.retraced(self, allowance: Int) -> List<Bool> {
  var is_retraced = List.filled(@stroke_count, false)
  for saving in @all {
    if saving.cost > allowance { break }
    for stroke in saving.changes { is_retraced[stroke] = not is_retraced[stroke] }
  }

  is_retraced
}

fn island_savings(
  network: Network,
  loose_ends: [Size],
  count: Int,
  edit search: graph.Search,
) -> List<Saving> {
  ways = ways_between(network, loose_ends, edit search)
  links = ways.map(((a, b), way) => Link { a, b, cost: way.cost })
  var matching = Matching(loose_ends.size, links), savings = List<Saving>()
  for _ in 0..count {
    before = copy matching.mates
    cost = matching.add_pair() else panic("each loose end was offered its twin")
    var changes = List<Size>()
    for end, mate in matching.mates {
      if mate == before[end] { continue }
      for other in [before[end], mate] {
        if other is some(b) and ways.get((end, b)) is some(way) {
          changes.append(way.edges.map(stroke => Size(stroke)))
        }
      }
    }

    savings.push(Saving { cost, changes })
  }

  savings
}

// The shortest ways between loose ends that are near each other, by their positions in the list,
// lower first. Each end is also offered its twin in the list, so that all of them can be paired.
fn ways_between(
  network: Network,
  loose_ends: [Size],
  edit search: graph.Search,
) -> Map<(Size, Size), graph.ShortestPath> {
  var positions = Map<Size, Size>(), ways = Map<(Size, Size), graph.ShortestPath>()
  for position, node in loose_ends { positions[node] = position }
  for from, start in loose_ends {
    var found = 0, needs_twin = from % 2 == 0
    search.start([graph.Step { to: start, cost: 0 }])
    while (found < offers or needs_twin) and search.next() is some((node, _)) {
      network.search_from(node, edit search)
      to = positions.get(node) else continue
      if to == from or (found >= offers and to != from + 1) { continue }
      found += 1
      if to == from + 1 { needs_twin = false }
      key = (min(from, to), max(from, to))
      if not ways.has(key) {
        ways[key] = search.paths.path(node) else panic("it was reached")
      }
    }
  }

  ways
}
