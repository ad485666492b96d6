// Cuts strokes at their corners. The needle always goes in at a stroke's ends, so they stay sharp.
import ../geometry/point { Point }
import ../geometry/segment { Segment }
import ../geometry/stroke { Stroke }
import ../geometry/vector { apart, heading }
import ./weave { degrees }

// A turn is measured over this length each way, so that a shaky hand doesn't make corners.
const arm = 700.0

// The cosine of 35 degrees.
const gentlest_corner = 0.82

pub fn split_at_corners(strokes: [Stroke]) -> List<Stroke> {
  counts = degrees(strokes)
  strokes.flat_map(stroke => {
    is_lone_ring = stroke.start() == stroke.end() and counts.get(stroke.start()) == 2
    split(if is_lone_ring { begun_at_corner(stroke.points) } else { copy stroke.points })
  })
}

// A corner that's right by a stroke's end isn't found, and a ring can begin anywhere.
fn begun_at_corner(ring: [Point]) -> List<Point> {
  count = ring.size - 1
  twice_round = ring[..count] + ring
  first = (turns_in(twice_round).first() else 0) % count
  twice_round[first..=first + count]
}

// The positions of the points where the line turns sharply, with the sharpest first.
fn turns_in(points: [Point]) -> List<Size> {
  var turns = List<(F64, Size)>()
  for i in 1..points.size - 1 {
    (behind, ahead) = (arm_end(points, i, -1) else continue, arm_end(points, i, 1) else continue)
    straightness = heading(behind, points[i]).dot(heading(points[i], ahead))
    if straightness < gentlest_corner { turns.push((straightness, i)) }
  }

  turns.sorted_by(turn => turn.0).map(turn => turn.1)
}

fn split(points: [Point]) -> List<Stroke> {
  // The points on either side of a corner seem to turn too, so only the sharpest is taken.
  var cuts: List<Size> = [0, points.size - 1]
  for i in turns_in(points) {
    if cuts[2..].all(cut => apart(points[cut], points[i]) >= arm) { cuts.push(i) }
  }

  cuts.sort()
  List.filled_by(cuts.size - 1, i => Stroke { points: points[cuts[i]..cuts[i + 1] + 1] })
}

// The place that's an arm's length along the stroke from a point, or none if it ends before that.
fn arm_end(points: [Point], start: Size, step: Int) -> Point? {
  var at: Int = start, left = arm
  while 0 <= at + step < points.size {
    segment = Segment { from: points[at], to: points[at + step] }
    if segment.length() >= left { return segment.at(left / segment.length()) }
    left -= segment.length()
    at += step
  }

  none
}
