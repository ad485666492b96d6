// Chooses which thread is sewn next, and from which end.
import json { Json }
import ../geometry/point { Point }
import ../geometry/vector { apart }
import ../rules/design { Area }
import ../rules/passes { Pass }
import ./network { Network, backward }
import ./trails { Trail, trails }

pub table Order | label: Str {
  nearest_next  | "Nearest next"
  left_to_right | "Left to right"
  top_to_bottom | "Top to bottom"
  center_out    | "From the center out"
}

pub Order is Json

// A place where a trail can be begun, which is after `skipped` of its passes.
data Opening { trail: Size, skipped: Size, point: Point }

pub fn sewing_order(network: Network, is_retraced: [Bool], order: Order, area: Area) -> List<Pass> {
  threads = trails(network, is_retraced)
  var openings = List<Opening>()
  for i, trail in threads { openings.append(openings_of(network, trail, i)) }

  center = Point { x: area.width / 2, y: area.height / 2 }
  var passes = List<Pass>(), needle = Point { x: 0, y: 0 }
  while openings.min_by(it => rank(order, it.point, needle, center)) is some(best) {
    Opening { trail, skipped, .. } = copy best
    passes.append(begun_at(threads[trail], skipped))
    needle = network.nodes[network.to(passes[passes.size - 1])]
    openings.retain(opening => opening.trail != trail)
  }

  passes
}

// The lowest rank goes next.
fn rank(order: Order, point: Point, needle: Point, center: Point) -> (F64, F64) {
  first = match order {
    :nearest_next => 0.0
    :left_to_right => F64(point.x)
    :top_to_bottom => F64(point.y)
    :center_out => apart(point, center)
  }

  (first, apart(point, needle))
}

// A trail that ends where it began can be begun at any node, and any other at its two ends.
fn openings_of(network: Network, passes: Trail, trail: Size) -> List<Opening> {
  (first, last) = (network.from(passes[0]), network.to(passes[passes.size - 1]))
  if first != last {
    return [
      Opening { trail, skipped: 0, point: network.nodes[first] },
      Opening { trail, skipped: passes.size, point: network.nodes[last] },
    ]
  }

  List.filled_by(passes.size, skipped => Opening {
    trail,
    skipped,
    point: network.nodes[network.from(passes[skipped])],
  })
}

fn begun_at(trail: Trail, skipped: Size) -> List<Pass> {
  if skipped == trail.size { return trail.reversed().map(backward) }
  trail[skipped..] + trail[..skipped]
}
