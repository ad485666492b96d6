// The stages of planning one motif.
import ../geometry/bounds
import ../quilt { Layout }
import ./linework
import ./outcome { Outcome, Sewing }
import ./studio

pub live layout = Layout(linework.strokes, studio.area, studio.size)

live extent = bounds.of(@layout.design.strokes)

live enlargement = if linework.strokes.is_empty() {
  1.0
} else {
  F64(@extent.longer_side()) / F64(max(bounds.of(linework.strokes).longer_side(), 1))
}

pub fn outcome() -> Outcome {
  Outcome { sewing: sew(@layout), extent: @extent, enlargement: @enlargement }
}

fn sew(layout: Layout) -> Sewing {
  if layout.design.strokes.is_empty() { return :blocked(:blank) }
  whole = layout.plan(studio.allowance, studio.order, studio.stitch, goes_back: studio.goes_back)
    else return :blocked(:too_many_stitches)
  :planned(whole: whole, one_repeat: none)
}
