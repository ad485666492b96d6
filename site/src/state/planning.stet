// The plan for the arrangement that's chosen, and all that the page shows of it.
import ../quilt { Summary, summarize }
import ./edge_to_edge
import ./linework
import ./one_motif
import ./outcome { Outcome }
import ./studio

pub live outcome = if linework.cleaned is none {
  Outcome { sewing: :blocked(:too_dense) }
} else if studio.is_row {
  edge_to_edge.outcome
} else {
  one_motif.outcome()
}

// The plan isn't picked out like these, since each live value is compared with its last, and a
// large plan is slow to compare.
pub live extent = @outcome.extent
pub live enlargement = @outcome.enlargement
pub live repeats = @outcome.repeats
pub live summary = if @outcome.plan() is some(plan) { summarize(plan) } else { Summary {} }

// The cuts that an allowance would leave. It's asked of the layout, so that it isn't worked out
// again for each new plan.
pub fn cuts(allowance: Size?) -> Int {
  if studio.is_row {
    edge_to_edge.row?.cuts(allowance) else 0
  } else {
    one_motif.layout.cuts(allowance)
  }
}
