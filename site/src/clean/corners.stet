// Cuts strokes at their corners. The needle always goes in at a stroke's ends, so they stay sharp.
import ../geometry/point { Point }
import ../geometry/segment { Segment }
import ../geometry/stroke { Stroke }
import ../geometry/vector { apart, heading }

// A turn is measured over this length each way, so that a shaky hand doesn't make corners.
const arm = 700.0

// The cosine of 35 degrees.
const gentlest_corner = 0.82

pub fn split_at_corners(stroke: Stroke) -> List<Stroke> {
  points = stroke.points
  var turns = List<(F64, Size)>()
  for i in 1..points.size - 1 {
    (behind, ahead) = (arm_end(points, i, -1) else continue, arm_end(points, i, 1) else continue)
    straightness = heading(behind, points[i]).dot(heading(points[i], ahead))
    if straightness < gentlest_corner { turns.push((straightness, i)) }
  }

  // The points on either side of a corner seem to turn too, so only the sharpest is taken.
  var cuts: List<Size> = [0, points.size - 1]
  for (_, i) in turns.sorted_by(turn => turn.0) {
    if cuts[2..].all(cut => apart(points[cut], points[i]) >= arm) { cuts.push(i) }
  }

  cuts.sort()
  List.filled_by(cuts.size - 1, i => Stroke { points: points[cuts[i]..cuts[i + 1] + 1] })
}

// The place that's an arm's length along the stroke from a point, or none if it ends before that.
fn arm_end(points: [Point], start: Size, step: Int) -> Point? {
  var at: Int = start, left = arm
  while 0 <= at + step < points.size {
    segment = Segment { from: points[at], to: points[at + step] }
    if segment.length() >= left { return segment.at(left / segment.length()) }
    left -= segment.length()
    at += step
  }

  none
}
