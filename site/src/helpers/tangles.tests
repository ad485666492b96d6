// Random drawings whose strokes meet, for the tests of routes.
import random
import ../geometry/stroke { Stroke }
import ../route/network { Network }
import ../route/row_savings { Course }
import ./lines { line }

// Strokes between the points of a small grid, so that many of them meet. Some are loops.
pub fn tangle(edit dice: random.Rng, count: Int, across: Int) -> List<Stroke> {
  var strokes = List<Stroke>()
  for _ in 0..count {
    from = (dice.below(across) * 1000, dice.below(across) * 1000)
    to = (dice.below(across) * 1000, dice.below(across) * 1000)
    strokes.push(line([from, (from.0 + 1 + dice.below(500), from.1 + dice.below(500)), to]))
  }

  strokes
}

// Any two nodes of the largest island, and up to 5 repeats. It's none if there are only loops.
pub fn course_in(network: Network, edit dice: random.Rng) -> Course? {
  var island = copy try network.islands().max_by(island => island.size)
  dice.shuffle(edit island)
  Course { entry: island[0], exit: try island.get(1), count: 1 + dice.below(5) }
}
