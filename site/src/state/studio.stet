// The drawing and the settings, and all that's worked out from them. Each stage is a live value of
// its own, so that a change only repeats the stages after it.
import ../clean/clean { clean }
import ../geometry/bounds
import ../geometry/point { Point }
import ../quilt { Layout, Summary, summarize }
import ../row/layout { RowLayout }
import ../row/motif { Mark, Motif, settled }
import ../row/pile_ups { shortest_run }
import ../rules/plan { Plan }
import ../settings { Settings }
import ../sheet/sketch { Sketch }
import ./work

pub live drawing = work.desk.drawing()
pub live can_bring_back = work.desk.can_bring_back()
pub live chosen = work.settings
pub live units = @chosen.units
pub live is_row = @chosen.arrangement is :edge_to_edge

live moved = (work.desk.entry, work.desk.exit)
live tolerances = (@chosen.gap, @chosen.doubling)
live fit = (@chosen.area, @chosen.size)
live row_fit = (@chosen.area, @chosen.row_length, @chosen.row_height)
live sewing = (@chosen.allowance, @chosen.order, @chosen.stitch)
live goes_back = @chosen.goes_back

pub live cleaned = clean(@drawing.strokes, @tolerances.0, @tolerances.1)
pub live layout = Layout(@cleaned?.strokes else [], @fit.0, @fit.1)

pub live motif = Motif(@cleaned?.strokes else [], @moved.0, @moved.1)

pub live row = if @is_row and @motif is some(motif) {
  RowLayout(motif, @row_fit.0, @row_fit.1, @row_fit.2)
} else {
  none
}

live row_plan = @row?.plan(@sewing.0, @sewing.1, @sewing.2)

pub live extent = if @is_row {
  @row?.extent() else bounds.of([])
} else {
  bounds.of(@layout.design.strokes)
}

live is_blank = if @is_row { @motif is none } else { @layout.design.strokes.is_empty() }

// There's no plan if there's nothing to sew, or too much, or if the motif can't be repeated.
pub live plan: Plan? = if @is_blank {
  none
} else if @is_row {
  @row_plan?.whole
} else {
  @layout.plan(@sewing.0, @sewing.1, @sewing.2, goes_back: @goes_back)
}

// It's none unless there's a row with no cuts.
pub live one_repeat: Plan? = @row_plan?.one_repeat()

pub live summary = if @plan is some(plan) { summarize(plan) } else { Summary {} }

// Why there's no plan, when there isn't.
pub live obstacle: Text = if @cleaned is none {
  "These lines are too dense to quilt. Erase some, or start from a simpler drawing."
} else if @is_blank {
  "There's nothing to sew yet. Draw a line, or choose a sample."
} else if not @is_row {
  "That would take too many stitches. Choose a smaller size or a longer stitch."
} else if @motif?.is_connected == false {
  "No lines connect the entry and the exit. Move one at the Size stage, or draw a line to join them."
} else if @row is none {
  "The entry and the exit are too close. At the Size stage, move them more than a quarter of the motif's width apart."
} else if @row?.pile_ups.is_empty() == false {
  "Two repeats would run together for {@units.show(shortest_run)} or more, which piles up thread. The Size stage marks where."
} else {
  "That would take too many stitches. Choose a shorter row or a longer stitch."
}

// The cuts that an allowance would leave.
pub fn cuts(allowance: Size?) -> Int {
  if @is_row { @row?.cuts(allowance) else 0 } else { @layout.cuts(allowance) }
}

pub fn choose(settings: Settings) {
  if (settings.gap, settings.doubling) != @tolerances { settle_marks() }
  work.save_settings(settings)
}

pub fn move_mark(mark: Mark, to: Point) {
  work.change_desk(it => {
    if mark is :entry { it.move_marks(to, copy it.exit) } else { it.move_marks(copy it.entry, to) }
  })
}

// A mark is shown at the nearest point on a line to where it's saved. So before the lines change,
// it's saved where it's shown, and goes on from there.
fn settle_marks() {
  if @moved.0 is none and @moved.1 is none { return }
  lines = @cleaned?.strokes else []
  (entry, exit) = (settled(lines, @moved.0) else @moved.0, settled(lines, @moved.1) else @moved.1)
  if (entry, exit) != @moved { work.change_desk(it => it.move_marks(entry, exit)) }
}

pub fn revise_drawing(changed: Sketch) {
  settle_marks()
  work.take_step(it => it.revise(changed))
}

pub fn replace_drawing(other: Sketch) { work.take_step(it => it.replace(other), replaces: true) }
pub fn bring_back_drawing() { work.take_step(it => it.bring_back(), replaces: true) }
