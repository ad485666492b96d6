// Chooses which thread is sewn next, and from which end.
import json { Json }
import sorted
import ../geometry/point { Point }
import ../rules/design { Area }
import ../rules/passes { Pass }
import ./network { Network, backward }
import ./trails { Trail, trails }

pub table Order | label: Str {
  nearest_next  | "Nearest next"
  left_to_right | "Left to right"
  top_to_bottom | "Top to bottom"
  center_out    | "From the center out"
}

pub Order is Json

// A place where a trail can be begun, which is after `skipped` of its passes.
data Opening { trail: Size, skipped: Size, point: Point }

pub fn sewing_order(network: Network, is_retraced: [Bool], order: Order, area: Area) -> List<Pass> {
  in_order(network, trails(network, is_retraced), order, area, none)
}

// Sews the threads one after another. `stop` is where an earlier thread ended, if there was one.
pub fn in_order(
  network: Network,
  threads: [Trail],
  order: Order,
  area: Area,
  stop: Point?,
) -> List<Pass> {
  center = Point { x: area.width / 2, y: area.height / 2 }
  var waiting = Waiting.new(), all = List<List<Opening>>()
  for i, trail in threads {
    all.push(openings_of(network, trail, i))
    for opening in all[i] {
      _ = waiting.put(place_in_line(opening, order, center), opening.point)
    }
  }

  var passes = List<Pass>(), needle = stop
  while next_in_line(waiting, needle) is some((_, _, trail, skipped)) {
    passes.append(begun_at(threads[trail], skipped))
    needle = network.nodes[network.to(passes[passes.size - 1])]
    for opening in all[trail] { _ = waiting.remove(place_in_line(opening, order, center)) }
  }

  passes
}

// An opening's rank, its x, its trail and the passes that it skips. A row can have so many openings
// that there's only time to look at those whose x is near the needle's.
type Place = (Int, Int, Size, Size)
type Waiting = sorted.SortedMap<Place, Point>

fn place_in_line(opening: Opening, order: Order, center: Point) -> Place {
  rank = match order {
    :nearest_next => 0
    :left_to_right => opening.point.x
    :top_to_bottom => opening.point.y
    :center_out => square_between(opening.point, center)
  }

  (rank, opening.point.x, opening.trail, opening.skipped)
}

fn square_between(a: Point, b: Point) -> Int {
  (a.x - b.x) * (a.x - b.x) + (a.y - b.y) * (a.y - b.y)
}

// The lowest rank goes next, and of those the nearest. A thread isn't begun just where the last one
// stopped, unless there's nowhere else, since with no jump between them they'd be one.
fn next_in_line(waiting: Waiting, stop: Point?) -> Place? {
  var best = (try waiting.first()).key
  for (place, point) in waiting.pairs() {
    if point == stop { continue }
    best = place
    break
  }

  needle = stop else Point { x: 0, y: 0 }
  rank = best.0
  here: Place = (rank, needle.x, 0, 0)
  var least = Int.max_value()
  for side in [waiting.iter().at_least(here), waiting.iter().less_than(here).descending()] {
    for (place, point) in side.pairs() {
      if place.0 != rank or (point.x - needle.x) * (point.x - needle.x) > least { break }
      square = square_between(point, needle)
      if point != stop and (square, place.2, place.3) < (least, best.2, best.3) {
        (best, least) = (place, square)
      }
    }
  }

  best
}

// A trail that ends where it began can be begun at any node, and any other at its two ends.
fn openings_of(network: Network, passes: Trail, trail: Size) -> List<Opening> {
  (first, last) = (network.from(passes[0]), network.to(passes[passes.size - 1]))
  if first != last {
    return [
      Opening { trail, skipped: 0, point: network.nodes[first] },
      Opening { trail, skipped: passes.size, point: network.nodes[last] },
    ]
  }

  List.filled_by(passes.size, skipped => Opening {
    trail,
    skipped,
    point: network.nodes[network.from(passes[skipped])],
  })
}

fn begun_at(trail: Trail, skipped: Size) -> List<Pass> {
  if skipped == trail.size { return trail.reversed().map(backward) }
  trail[skipped..] + trail[..skipped]
}
