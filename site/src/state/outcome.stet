// What planning comes to, whether the drawing is sewn as one motif or edge to edge.
import ../geometry/bounds { Bounds }
import ../obstacle { Obstacle }
import ../rules/plan { Plan }

// There's only `one_repeat` for a row with no cuts.
pub type Sewing = planned(whole: Plan, one_repeat: Plan?) | blocked(Obstacle)

// A design can have its place on the quilt even if it can't be sewn. These defaults are for one
// that has none.
pub data Outcome {
  sewing: Sewing,
  extent: Bounds = bounds.of([]),
  // How many times as large as on the sheet it's sewn.
  enlargement: F64 = 1.0,
  repeats: Int = 1,
}

pub fn Outcome.plan(self) -> read Plan? {
  if @sewing is :planned(whole, _) { whole } else { none }
}

pub fn Outcome.one_repeat(self) -> read Plan? {
  if @sewing is :planned(_, first) { first } else { none }
}
