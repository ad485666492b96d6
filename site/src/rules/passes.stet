// The order in which strokes are sewn. The search for a good order (in route/) is free to be
// clever, because whatever it proposes goes through `settle`.
import ../geometry/point { Point }

// One trip along a stroke, which is named by its position in the design.
pub data Pass { stroke: Size, is_reversed: Bool = false }

// The same trip along the stroke that's `count` further on in the design.
pub fn Pass.later(self, count: Size) -> Pass { Pass { ..self, stroke: @stroke + count } }

// `holes` has a list for each stroke.
pub fn first_hole(holes: [List<Point>], pass: Pass) -> Point {
  stroke_holes = holes[pass.stroke]
  if pass.is_reversed { stroke_holes[stroke_holes.size - 1] } else { stroke_holes[0] }
}

pub fn last_hole(holes: [List<Point>], pass: Pass) -> Point {
  stroke_holes = holes[pass.stroke]
  if pass.is_reversed { stroke_holes[0] } else { stroke_holes[stroke_holes.size - 1] }
}

pub spec fn times_sewn(passes: [Pass], stroke: Int) -> Int {
  passes.count(pass => pass.stroke == stroke)
}

pub spec fn sews_each_once_or_twice(passes: [Pass], stroke_count: Int) -> Bool {
  (every pass in passes { pass.stroke < stroke_count })
    and (every stroke in 0..stroke_count { 1 <= times_sewn(passes, stroke) <= 2 })
}

// Follows a proposed order, but leaves out any third pass and ends with any stroke that was missed.
pub fn settle(proposal: [Pass], stroke_count: Size) -> List<Pass> {
  claim sews_each_once_or_twice(result, stroke_count)
  claim if sews_each_once_or_twice(proposal, stroke_count) { result == proposal }

  var passes = List<Pass>()
  var times = List.filled(stroke_count, 0)
  for i, pass in proposal {
    invariant every stroke in 0..stroke_count { times[stroke] == times_sewn(passes, stroke) <= 2 }
    invariant if sews_each_once_or_twice(proposal, stroke_count) { passes == proposal[..i] }

    prove times_sewn(proposal[..i + 1], pass.stroke) <= times_sewn(proposal, pass.stroke)
    if pass.stroke >= stroke_count or times[pass.stroke] == 2 { continue }
    times[pass.stroke] += 1
    passes.push(pass)
  }

  for stroke in 0..stroke_count {
    invariant every later in stroke..stroke_count { times[later] == times_sewn(passes, later) }

    if times[stroke] == 0 { passes.push(Pass { stroke }) }
  }

  passes
}

test "a bad proposal is put right" {
  (first, second, third) = (Pass { stroke: 0 }, Pass { stroke: 1 }, Pass { stroke: 2 })
  proposal = [third, third, Pass { stroke: 9 }, third, first]
  expect settle(proposal, 3) == [third, third, first, second]
}
