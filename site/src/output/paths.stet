// The `d` attributes that draw strokes and stitches in SVG.
import ../geometry/point { Point }
import ../geometry/stroke { Stroke }
import ../rules/plan { Move, Step }

pub fn through(points: [Point]) -> Text {
  "M" + points.map(point => "{point.x} {point.y}").join("L")
}

pub fn of_strokes(strokes: [Stroke]) -> Text { strokes.map(it => through(it.points)).join("") }

// With round caps, each point is drawn as a dot.
pub fn dots(points: [Point]) -> Text { points.map(point => "M{point.x} {point.y}h0").join("") }

// The moves of one kind. The first step only says where the needle is to begin with.
pub fn of_moves(steps: [Step], move: Move) -> Text {
  var path = ""
  for i in 1..steps.size {
    (from, to) = (steps[i - 1].to, steps[i].to)
    if steps[i].move != move { continue }
    if i == 1 or steps[i - 1].move != move { path.add("M{from.x} {from.y}") }
    path.add("L{to.x} {to.y}")
  }

  path
}

test "each kind of move has a path of its own" {
  moves: List<Move> = [:jump, :stitch, :stitch, :retrace, :jump, :stitch]
  steps = List.filled_by(6, i => Step { move: moves[i], to: Point { x: i, y: 9 } })
  expect of_moves(steps, :stitch) == "M0 9L1 9L2 9M4 9L5 9"
  expect of_moves(steps, :retrace) == "M2 9L3 9" and of_moves(steps, :jump) == "M3 9L4 9"
}
