// The threads of a row, and the order that they're sewn in.
import ../rules/design { Area }
import ../rules/passes { Pass }
import ./network { Network, backward }
import ./order { Order, in_order }
import ./row_savings { Course }
import ./trails { Trail, trails }

// `lead` is what the first thread sews in the first repeat, and it does the same in each. `others`
// is all that follows it. The strokes are numbered through the whole row.
pub data RowOrder { lead: List<Pass>, others: List<Pass> }

pub fn row_order(
  network: Network,
  course: Course,
  is_retraced: [Bool],
  order: Order,
  area: Area,
) -> RowOrder {
  threads = trails(network, is_retraced, network.shortest_way(course.entry, course.exit))
  (entry, exit) = (network.nodes[course.entry], network.nodes[course.exit])
  row = network.side_by_side(course.count, exit.x - entry.x)
  last_exit = entry.moved(course.count * (exit.x - entry.x))
  RowOrder {
    lead: threads[0],
    others: in_order(row, repeated(network, course, threads[1..]), order, area, last_exit),
  }
}

// Each trail in each repeat. One that starts at an entry goes on from one that stopped there.
fn repeated(network: Network, course: Course, motif: [Trail]) -> List<Trail> {
  onward = motif.map(trail => {
    (start, end) = ends_of(network, trail)
    if start == course.exit or end == course.entry {
      trail.reversed().map(backward)
    } else {
      copy trail
    }
  })

  var threads = List<Trail>(), at_exit: Size? = none
  for repeat in 0..course.count {
    at_entry = at_exit.take()
    for trail in onward {
      (start, end) = ends_of(network, trail)
      number = if start == course.entry { at_entry else threads.size } else { threads.size }
      if number == threads.size { threads.push([]) }
      threads[number].append(trail.map(pass => pass.later(repeat * network.lengths.size)))
      if end == course.exit { at_exit = number }
    }
  }

  threads
}

fn ends_of(network: Network, trail: Trail) -> (Size, Size) {
  (network.from(trail[0]), network.to(trail[trail.size - 1]))
}
