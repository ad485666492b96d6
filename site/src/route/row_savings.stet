// Which strokes to retrace in a row, where it's the same ones in every repeat.
//
// The first thread takes up one end at each mark. Any other thread costs a cut in every repeat,
// unless one of them stops at the exit and one starts at the entry. Those two are sewn as one,
// which saves a cut wherever two repeats meet. So the best choice is found with that and without
// it.
import ./network { Network }
import ./savings { Savings }

// The nodes where a motif's marks are, which are different and connected, and how many times it's
// repeated.
pub data Course { entry: Size, exit: Size, count: Int } where count >= 1

pub type RowSavings {
  course: Course,
  islands: List<List<Size>>,
  alone: Savings,
  in_company: Savings,
}

pub data Retracing { is_retraced: List<Bool>, length: Int, cuts: Int }

pub fn RowSavings.new(network: Network, course: Course) -> RowSavings {
  RowSavings {
    course,
    islands: network.islands(),
    alone: Savings(network, [course.entry, course.exit]),
    // Two threads that each cross the motif need the same strokes as one that goes there and back.
    in_company: Savings(network, [course.entry, course.entry]),
  }
}

// The best choice if up to `allowance` may be retraced in the whole row for each cut that's saved.
pub fn RowSavings.best(self, network: Network, allowance: Int) -> Retracing {
  choices = [@alone.retraced(allowance), @in_company.retraced(allowance)]
    .map(is_retraced => @counted(network, is_retraced))
    .sorted_by(choice => (choice.cuts, choice.length))
  (extra, saved) = (choices[0].length - choices[1].length, choices[1].cuts - choices[0].cuts)
  if extra <= 0 or extra.ceil_div(saved) <= allowance { choices[0] } else { choices[1] }
}

fn RowSavings.counted(self, network: Network, is_retraced: [Bool]) -> Retracing {
  Course { entry, exit, count } = @course
  is_loose = List.filled_by(network.nodes.size, node => {
    is_odd = network.exits[node].count(it => not is_retraced[it.stroke]) % 2 == 1
    is_odd != (node == entry or node == exit)
  })

  others = @islands.sum(island => {
    threads = island.count(node => is_loose[node]) / 2
    if island.has(entry) { threads } else { max(threads, 1) }
  })

  joins = if is_loose[entry] and is_loose[exit] { count - 1 } else { 0 }
  var length = 0
  for stroke, is_twice in is_retraced {
    if is_twice { length += count * network.lengths[stroke] }
  }

  Retracing { is_retraced, length, cuts: count * others - joins }
}
