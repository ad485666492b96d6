// The plan for the arrangement that's chosen, and all that the page shows of it.
import ../quilt { Summary, summarize }
import ../rules/plan { Plan }
import ./edge_to_edge
import ./linework
import ./one_motif
import ./outcome { Outcome }
import ./studio

live outcome = if linework.cleaned is none {
  Outcome { sewing: :blocked(:too_dense) }
} else if studio.is_row {
  edge_to_edge.outcome
} else {
  one_motif.outcome
}

pub live sewing = @outcome.sewing
pub live extent = @outcome.extent
pub live enlargement = @outcome.enlargement
pub live repeats = @outcome.repeats

pub live plan: Plan? = if @sewing is :planned(whole, _) { whole } else { none }
pub live one_repeat: Plan? = if @sewing is :planned(_, first) { first } else { none }
pub live summary = if @plan is some(plan) { summarize(plan) } else { Summary {} }

// The cuts that an allowance would leave. It's asked of the layout, so that it isn't worked out
// again for each new plan.
pub fn cuts(allowance: Size?) -> Int {
  if studio.is_row {
    edge_to_edge.row?.cuts(allowance) else 0
  } else {
    one_motif.layout.cuts(allowance)
  }
}
