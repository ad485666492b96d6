// The cleaning stages, in order. They turn a drawing into the strokes that will be sewn.
import ../geometry/point { Point }
import ../geometry/segment { segments_of }
import ../geometry/stroke { Stroke }
import ./corners { split_at_corners }
import ./doubles { remove_doubles }
import ./gaps { close_gaps }
import ./grid { Grid }
import ./slivers { remove_slivers }
import ./weave { chains, weave }

// Junctions that are closer than this become one, since a stitch between them would be a knot.
pub const shortest_stroke = 300

// Past these, the page would stall, and the lines would be too dense to quilt.
const most_crowding = 1_000_000
const most_strokes = 6000

pub data Cleaned {
  strokes: List<Stroke> = [],
  // What was changed, for the quilter to look over.
  doubles: List<Stroke> = [],
  bridges: List<List<Stroke>> = [],
  overshoots: List<Stroke> = [],
}

// Doubles go first, or each would be joined to its twin as if there were a gap between them. It
// returns none for a drawing that's too dense.
pub fn clean(drawing: [Stroke], gap: Int, doubling: Int) -> Cleaned? {
  if Grid(drawing.flat_map(segments_of)).crowding() > most_crowding { return none }
  undoubled = remove_doubles(drawing, doubling)
  woven = weave(undoubled.kept)
  if woven.size > most_strokes { return none }
  mended = close_gaps(woven, gap)
  finished = remove_slivers(split_at_corners(without_specks(mended.strokes)), doubling)
  Cleaned {
    strokes: finished.kept,
    doubles: undoubled.removed + finished.removed,
    bridges: mended.bridges,
    overshoots: mended.overshoots,
  }
}

fn is_speck(stroke: Stroke) -> Bool { stroke.length() < shortest_stroke }

// Each round removes at least the first speck, but it may leave one between two points that stayed.
fn without_specks(strokes: [Stroke]) -> List<Stroke> {
  var left = shrink_specks(strokes)
  while left.any(is_speck) { left = shrink_specks(left) }
  left
}

// Shrinks very short strokes to points. A point that has been moved, or has had another moved to
// it, stays where it is, so that a row of short strokes can't drag a junction far.
fn shrink_specks(strokes: [Stroke]) -> List<Stroke> {
  var moves = Map<Point, Point>()
  for speck in strokes.filter(is_speck) {
    (a, b) = (speck.start(), speck.end())
    (stays, goes) = if moves.has(b) { (b, a) } else { (a, b) }
    if moves.has(goes) or (moves.get(stays) else stays) != stays { continue }
    moves[stays] = stays
    moves[goes] = stays
  }

  var kept = List<Stroke>()
  for stroke in strokes {
    moved = Stroke { points: stroke.points.map(point => moves.get(point) else point) }
    if moved.start() != moved.end() or stroke.length() >= 2 * shortest_stroke { kept.push(moved) }
  }

  chains(kept.flat_map(segments_of))
}
