// All that the quilter chooses, apart from the drawing.
import json { Json }
import ./geometry/point { inch }
import ./route/order { Order }
import ./rules/design { Area, Side }
import ./rules/holes { StitchLength }
import ./units { Units }

// Gaps and doubles are measured on the sheet, so that resizing a design doesn't change how it's
// joined up.
pub const finest = 50
pub const widest_gap = 3000
pub const widest_doubling = 1500

pub type Gap = Int where finest <= it <= widest_gap
pub type Doubling = Int where finest <= it <= widest_doubling

pub table Arrangement | label: Str {
  one_motif           | "One motif"
  edge_to_edge        | "Edge to edge"
}

pub Arrangement is Json

pub data Settings {
  units: Units = :inches,
  gap: Gap = 1200,
  doubling: Doubling = 600,
  area: Area = Area { width: 20 * inch, height: 15 * inch },
  size: Side = 18 * inch,
  arrangement: Arrangement = :one_motif,
  row_length: Side = 18 * inch,
  row_height: Side = 4 * inch,
  // The most retracing that's accepted to save one thread cut, or none for any length.
  allowance: Size? = none,
  order: Order = :nearest_next,
  stitch: StitchLength = inch / 10,
  // Whether each thread of one motif goes back to end where it began.
  goes_back: Bool = false,
}

pub Settings is Json
