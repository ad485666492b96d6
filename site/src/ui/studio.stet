// The drawing and the settings, and all that's worked out from them. Each stage is a live value of
// its own, so that a change only repeats the stages after it.
import storage
import ../art/samples { Sample }
import ../clean/clean { clean }
import ../geometry/bounds
import ../quilt { Layout, Summary, summarize }
import ../settings { Settings }

live saved_sketch = storage.slot("onethread.sketch", Sample.dahlia.sketch())
live saved_settings = storage.slot("onethread.settings", Settings {})

pub live sketch = @saved_sketch.value
pub live chosen = @saved_settings.value
pub live units = @chosen.units

live tolerances = (@chosen.gap, @chosen.doubling)
live fit = (@chosen.area, @chosen.size)
live sewing = (@chosen.allowance, @chosen.order, @chosen.stitch)

pub live cleaned = clean(@sketch.strokes, @tolerances.0, @tolerances.1)
pub live layout = Layout(@cleaned?.strokes else [], @fit.0, @fit.1)
pub live extent = bounds.of(@layout.design.strokes)

// There's no plan if there's nothing to sew, or too much.
pub live plan = if @layout.design.strokes.is_empty() {
  none
} else {
  @layout.plan(@sewing.0, @sewing.1, @sewing.2)
}

pub live summary = if @plan is some(plan) { summarize(plan) } else { Summary {} }

// Why there's no plan, when there isn't.
pub live obstacle: Str = if @cleaned is none {
  "These lines are too dense to quilt. Erase some, or start from a simpler drawing."
} else if @layout.design.strokes.is_empty() {
  "There's nothing to sew yet. Draw a line, or choose a sample."
} else {
  "That would take too many stitches. Choose a smaller size or a longer stitch."
}

pub fn choose(settings: Settings) { @saved_settings.set(settings) }
