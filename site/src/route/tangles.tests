import random
import ../geometry/helpers { line }
import ../geometry/stroke { Stroke }

// Strokes between the points of a small grid, so that many of them meet. Some are loops.
pub fn tangle(edit dice: random.Rng, count: Int, across: Int) -> List<Stroke> {
  var strokes = List<Stroke>()
  for _ in 0..count {
    from = (dice.below(across) * 1000, dice.below(across) * 1000)
    to = (dice.below(across) * 1000, dice.below(across) * 1000)
    strokes.push(line([from, (from.0 + 1 + dice.below(500), from.1 + dice.below(500)), to]))
  }

  strokes
}
