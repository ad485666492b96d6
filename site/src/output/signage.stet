// Finds room on the tracing pattern for the labels and the numbered arrows that show the way.
import ../geometry/point { distance, inch }
import ../geometry/segment { Segment }
import ../rules/plan { Plan, Step }
import ./files { threads_of }
import ./ink { Blot, Ink, Spot }
import ./pattern { Tiling, is_whole }
import ./sign { Place, Side, Sign, follows_stitch, is_numbered, is_off, sign_at }
import ./starts { Label, are_legible, labels_for, marks_of }

const shortest_signed = inch / 2

// These allow for the lines in style.css. Every stitch is given the room of a retraced one.
const half_stitch_pen = 260
const half_jump_pen = 90

// Signs stay this far apart, so that two numbers aren't read as one, or matched with the wrong
// arrows.
const elbow_room = 300

// A sign is tried at up to this many places each way from the middle of its stretch.
const most_nudges = 32
const least_nudge = 200

// This keeps most of an arrow beside its own pass, and not the next.
const end_margin = 450

// The first sign is number 1, and so on.
pub type Signage {
  pub readonly labels: List<Label>,
  pub readonly labels_left_out: Int,
  pub readonly signs: List<Sign>,
  pub readonly signs_left_out: Int,
}

spec fn stitch_line(steps: [Step], i: Int) -> Blot {
  require 1 <= i < steps.size

  ink.line(Spot.of(steps[i - 1].to), Spot.of(steps[i].to), half_stitch_pen)
}

spec fn is_off_sign(sign: Sign, other: Sign) -> Bool {
  is_off(sign, other.number)
    and is_off(sign, other.arrow.shaft())
    and is_off(sign, other.arrow.head())
}

spec fn are_off_each_other(signs: [Sign]) -> Bool {
  every i, sign in signs {
    every earlier in signs[..i] { is_off_sign(sign, earlier) }
  }
}

pub fn Signage.new(plan: Plan, tiling: Tiling, spacing: Int) -> Signage {
  // No number or arrow is printed over another, a stitching line, a label or a mark.
  claim are_off_each_other(result.signs)
  claim every sign in result.signs {
    every i in 1..plan.steps.size {
      plan.steps[i].move is :jump or is_off(sign, stitch_line(plan.steps, i))
    }
  }

  claim every sign in result.signs {
    (every label in result.labels { is_off(sign, label.room) })
      and (every mark in marks_of(threads_of(plan)) { is_off(sign, mark) })
  }

  // Each number has room for its digits, next to its own arrow, and is whole on a sheet.
  claim every i, sign in result.signs { is_numbered(sign, i + 1) and is_whole(sign.number, tiling) }

  // The numbers lead along the path in the order and the direction that it's sewn.
  claim every sign in result.signs { follows_stitch(sign, plan.steps) }
  claim every i in 1..result.signs.size {
    result.signs[i - 1].place.is_before(result.signs[i].place)
  }

  claim are_legible(result.labels, marks_of(threads_of(plan)), tiling)

  // The labels go down before the lines, since they may be over them.
  var inked = Ink()
  threads = threads_of(plan)
  labels = labels_for(threads, tiling, edit inked)
  add_stitches(edit inked, plan.steps)
  jumps = jumps_of(plan.steps)

  reached = distances_reached(plan.steps)
  stretches = stretches_of(plan, reached, spacing)
  spec under = inked.blots
  var signs = List<Sign>()
  for stretch in stretches {
    invariant every sign in signs { has_sign(inked, sign) }
    invariant every sign in signs {
      every blot in under { is_off(sign, blot) }
    }

    // A number is better off clear of the jumps' dashes, but it isn't left out for their sake.
    places = places_in(stretch, reached)
    sign = next_sign(signs, places, plan.steps, tiling, inked, jumps)
      else next_sign(signs, places, plan.steps, tiling, inked, Ink())
      else continue
    prove every earlier in signs { is_off_sign(sign, earlier) } by {
      keeps_off(sign, earlier, inked)
    }

    add_sign(edit inked, sign)
    signs.push(sign)
  }

  Signage {
    labels_left_out: threads.size - labels.size,
    labels,
    signs_left_out: stretches.size - signs.size,
    signs,
  }
}

spec fn has_stitches(inked: Ink, steps: [Step]) -> Bool {
  every i in 1..steps.size {
    steps[i].move is :jump or inked.blots.has(stitch_line(steps, i))
  }
}

fn add_stitches(edit inked: Ink, steps: [Step]) {
  claim has_stitches(inked, steps)
  claim every blot in old inked.blots { inked.blots.has(blot) }

  for i in 1..steps.size {
    if steps[i].move is not :jump {
      inked.add(ink.line(Spot.of(steps[i - 1].to), Spot.of(steps[i].to), half_stitch_pen))
    }
  }
}

fn jumps_of(steps: [Step]) -> Ink {
  var jumps = Ink()
  for i in 1..steps.size {
    if steps[i].move is not :jump { continue }

    // In one piece, a long jump would be filed under much of the paper.
    for piece in (Segment { from: steps[i - 1].to, to: steps[i].to }).pieces(F64(inch / 2)) {
      jumps.add(ink.line(Spot.of(piece.from), Spot.of(piece.to), half_jump_pen))
    }
  }

  jumps
}

spec fn has_part(inked: Ink, part: Blot) -> Bool {
  any blot in inked.blots { blot.surrounds(part) }
}

spec fn has_sign(inked: Ink, sign: Sign) -> Bool {
  has_part(inked, sign.number)
    and has_part(inked, sign.arrow.shaft())
    and has_part(inked, sign.arrow.head())
}

// What's off all the ink is off each sign that has been inked.
proof fn keeps_off(sign: Sign, earlier: Sign, inked: Ink) {
  require has_sign(inked, earlier) and every blot in inked.blots { is_off(sign, blot) }
  claim is_off_sign(sign, earlier)

  prove every part: Blot, blot: Blot {
    if is_off(sign, blot) and blot.surrounds(part) { is_off(sign, part) }
  }
}

fn add_sign(edit inked: Ink, sign: Sign) {
  claim has_sign(inked, sign)
  claim every blot in old inked.blots { inked.blots.has(blot) }

  parts = sign.blots()
  for i, blot in parts {
    invariant every part in parts[..i] { has_part(inked, part) }

    inked.add(blot.spread(elbow_room))
  }
}

// It goes on the right if it can, so a retraced line has its signs on both sides.
fn next_sign(
  earlier: [Sign],
  places: [Place],
  steps: [Step],
  tiling: Tiling,
  inked: Ink,
  avoided: Ink,
) -> Sign? {
  claim if result is some(sign) {
    follows_stitch(sign, steps)
      and (earlier.is_empty() or earlier[earlier.size - 1].place.is_before(sign.place))
      and is_numbered(sign, earlier.size + 1)
      and is_whole(sign.number, tiling)
      and every blot in inked.blots { is_off(sign, blot) }
  }

  for side in Side.all {
    for place in places {
      if earlier.last() is some(last) and not last.place.is_before(place) { continue }
      sign = sign_at(steps, place, side, earlier.size + 1) else continue
      if not tiling.has_whole(sign.number) or not avoided.has_room_for(sign.number) { continue }
      if sign.blots().all(blot => inked.has_room_for(blot)) { return sign }
    }
  }

  none
}

// How far the needle has gone by the end of each step.
fn distances_reached(steps: [Step]) -> List<Int> {
  var reached: List<Int> = [0]
  for i in 1..steps.size {
    reached.push(reached[i - 1] + distance(steps[i - 1].to, steps[i].to))
  }

  reached
}

// The part of a pass that one sign stands for, by how far the needle has gone at each end.
data Stretch { from: Int, to: Int }

// Each pass that's long enough has a sign, so that there's one to look for at every junction.
fn stretches_of(plan: Plan, reached: [Int], spacing: Int) -> List<Stretch> {
  var stretches = List<Stretch>(), step = 0
  for pass in plan.passes {
    if plan.steps[step].move is :jump { step += 1 }
    start = reached[step - 1]
    step += plan.holes[pass.stroke].size - 1
    (drawn, sewn) = (plan.design.strokes[pass.stroke].length(), reached[step - 1] - start)
    if drawn < shortest_signed { continue }
    count = drawn.ceil_div(spacing)
    for i in 0..count {
      stretches.push(Stretch { from: start + sewn * i / count, to: start + sewn * (i + 1) / count })
    }
  }

  stretches
}

// Where its sign may go, from the middle outward.
fn places_in(stretch: Stretch, reached: [Int]) -> List<Place> {
  (middle, slack) = ((stretch.from + stretch.to) / 2, (stretch.to - stretch.from) / 2 - end_margin)
  if slack < 0 { return [] }
  nudge = max(slack.ceil_div(most_nudges), least_nudge)
  List.filled_by(2 * (slack / nudge) + 1, i => {
    along = middle + (i + 1) / 2 * if i % 2 == 0 { nudge } else { -nudge }
    step = reached.partition_point(it => it <= along)
    Place { step, part: along - reached[step - 1] }
  })
}
