// The stages from cleaned strokes to a plan, and the figures that sum a plan up.
import graph
import ./geometry/stroke { Stroke }
import ./geometry/vector { apart }
import ./route/network { Network }
import ./route/order { Order, sewing_order }
import ./route/savings { Savings }
import ./rules/design { Area, Design, Side }
import ./rules/holes { StitchLength }
import ./rules/passes { Pass }
import ./rules/plan { Plan }
import ./rules/threads { jumps, only_goes_back }
import ./rules/ways_back { with_ways_back }

// That's hours of sewing, and as many as the preview can draw.
pub const most_stitches = 100_000

// The slow part of planning, which doesn't depend on the allowance, the order or the stitch.
pub type Layout { pub readonly design: Design, network: Network, savings: Savings }

pub fn Layout.new(cleaned: [Stroke], area: Area, size: Side) -> Layout {
  claim result.design == Design(cleaned, area, size)

  design = Design(cleaned, area, size)
  network = Network(design.strokes)
  Layout { savings: Savings(network), design, network }
}

// An allowance of none accepts any length.
pub fn Layout.cuts(self, allowance: Size?) -> Int { @savings.cuts(allowance else Int.max_value()) }

// Returns none if there would be too many stitches. `goes_back` takes each thread back to its
// start.
pub fn Layout.plan(
  self,
  allowance: Size?,
  order: Order,
  stitch: StitchLength,
  goes_back: Bool = false,
) -> Plan? {
  claim if result is some(plan) { plan.design == @design and plan.longest == stitch }

  is_retraced = @savings.retraced(allowance else Int.max_value())
  passes = sewing_order(@network, is_retraced, order, @design.area)
  if @is_too_long(passes, stitch) { return none }
  usual = Plan(@design, passes, stitch)
  if not goes_back { return usual }

  var search = graph.Search.new(@network.nodes.size)
  longer = with_ways_back(usual, (thread, spare) => @network.way_back(thread, spare, edit search))
  if @is_too_long(longer.passes, stitch) { none } else { longer }
}

// Ticking the box only adds ways back to the plan that there'd be without it, and never a cut.
pub proof fn only_adds_ways_back(
  layout: Layout,
  allowance: Size?,
  order: Order,
  stitch: StitchLength,
) {
  claim if layout.plan(allowance, order, stitch, goes_back: true) is some(on) {
    layout.plan(allowance, order, stitch) is some(off)
      and only_goes_back(on.steps, off.steps)
      and jumps(on.steps) == jumps(off.steps)
  }
}

fn Layout.is_too_long(self, passes: [Pass], stitch: StitchLength) -> Bool {
  passes.sum(pass => @network.lengths[pass.stroke]) > most_stitches * stitch
}

pub data Summary { stitches: Int = 0, cuts: Int = 0, sewn: Int = 0, retraced: Int = 0 }

// The first jump only brings the needle to its start, so it cuts no thread.
pub fn summarize(plan: Plan) -> Summary {
  var stitches = 0, cuts = 0, sewn = 0.0, retraced = 0.0
  for i in 1..plan.steps.size {
    step = plan.steps[i]
    if step.move is :jump {
      cuts += 1
      continue
    }

    length = apart(plan.steps[i - 1].to, step.to)
    stitches += 1
    sewn += length
    if step.move is :retrace { retraced += length }
  }

  Summary {
    stitches,
    cuts,
    sewn: sewn.round().to_int_clamped(),
    retraced: retraced.round().to_int_clamped(),
  }
}
