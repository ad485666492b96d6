// The drawing and the settings, and all that's worked out from them. Each stage is a live value of
// its own, so that a change only repeats the stages after it.
import storage
import extra/undo
import ../clean/clean { clean }
import ../geometry/bounds
import ../geometry/point { Point }
import ../quilt { Layout, Summary, summarize }
import ../row/layout { RowLayout }
import ../row/motif { Mark, Motif, settled }
import ../row/pile_ups { shortest_run }
import ../rules/plan { Plan }
import ../settings { Settings }
import ../sheet/desk { Desk }
import ../sheet/samples { Sample }
import ../sheet/sketch { Sketch }

// Versions of one drawing have had the same number of replacements before them.
data Version { desk: Desk, replacements: Int }

var history = undo.History<Version>.new(max_steps: 100)
var replacements = 0

// Undo mustn't erase what was drawn in another tab.
live saved_desk = storage.slot(
  "onethread.sketch",
  Desk(Sample.dahlia.sketch()),
  on.outside_change: @history.clear(),
)

live saved_settings = storage.slot("onethread.settings", Settings {})

pub live can_undo = @history.can_undo()
pub live can_redo = @history.can_redo()
pub live drawing = @saved_desk.value.drawing()
pub live can_bring_back = @saved_desk.value.can_bring_back()
pub live chosen = @saved_settings.value
pub live units = @chosen.units
pub live is_row = @chosen.arrangement is :edge_to_edge

live moved = (@saved_desk.value.entry, @saved_desk.value.exit)
live tolerances = (@chosen.gap, @chosen.doubling)
live fit = (@chosen.area, @chosen.size)
live row_fit = (@chosen.area, @chosen.row_length, @chosen.row_height)
live sewing = (@chosen.allowance, @chosen.order, @chosen.stitch)
live goes_back = @chosen.goes_back

pub live cleaned = clean(@drawing.strokes, @tolerances.0, @tolerances.1)
pub live layout = Layout(@cleaned?.strokes else [], @fit.0, @fit.1)

pub live motif = Motif(@cleaned?.strokes else [], @moved.0, @moved.1)

pub live row = if @is_row and @motif is some(motif) {
  RowLayout(motif, @row_fit.0, @row_fit.1, @row_fit.2)
} else {
  none
}

live row_plan = @row?.plan(@sewing.0, @sewing.1, @sewing.2)

pub live extent = if @is_row {
  @row?.extent() else bounds.of([])
} else {
  bounds.of(@layout.design.strokes)
}

live is_blank = if @is_row { @motif is none } else { @layout.design.strokes.is_empty() }

// There's no plan if there's nothing to sew, or too much, or if the motif can't be repeated.
pub live plan: Plan? = if @is_blank {
  none
} else if @is_row {
  @row_plan?.whole
} else {
  @layout.plan(@sewing.0, @sewing.1, @sewing.2, goes_back: @goes_back)
}

// It's none unless there's a row with no cuts.
pub live one_repeat: Plan? = @row_plan?.one_repeat()

pub live summary = if @plan is some(plan) { summarize(plan) } else { Summary {} }

// Why there's no plan, when there isn't.
pub live obstacle: Text = if @cleaned is none {
  "These lines are too dense to quilt. Erase some, or start from a simpler drawing."
} else if @is_blank {
  "There's nothing to sew yet. Draw a line, or choose a sample."
} else if not @is_row {
  "That would take too many stitches. Choose a smaller size or a longer stitch."
} else if @motif?.is_connected == false {
  "No lines connect the entry and the exit. Move one at the Size stage, or draw a line to join them."
} else if @row is none {
  "The entry and the exit are too close. At the Size stage, move them more than a quarter of the motif's width apart."
} else if @row?.pile_ups.is_empty() == false {
  "Two repeats would run together for {@units.show(shortest_run)} or more, which piles up thread. The Size stage marks where."
} else {
  "That would take too many stitches. Choose a shorter row or a longer stitch."
}

// The cuts that an allowance would leave.
pub fn cuts(allowance: Size?) -> Int {
  if @is_row { @row?.cuts(allowance) else 0 } else { @layout.cuts(allowance) }
}

pub fn choose(settings: Settings) {
  if (settings.gap, settings.doubling) != @tolerances { settle_marks() }
  @saved_settings.set(settings)
}

pub fn move_mark(mark: Mark, to: Point) {
  @saved_desk.change(it => {
    if mark is :entry { it.move_marks(to, copy it.exit) } else { it.move_marks(copy it.entry, to) }
  })
}

// A mark is shown at the nearest point on a line to where it's saved. So before the lines change,
// it's saved where it's shown, and goes on from there.
fn settle_marks() {
  if @moved.0 is none and @moved.1 is none { return }
  lines = @cleaned?.strokes else []
  (entry, exit) = (settled(lines, @moved.0) else @moved.0, settled(lines, @moved.1) else @moved.1)
  if (entry, exit) != @moved { @saved_desk.change(it => it.move_marks(entry, exit)) }
}

pub fn revise_drawing(changed: Sketch) {
  settle_marks()
  take_step(it => it.revise(changed))
}

pub fn replace_drawing(other: Sketch) { take_step(it => it.replace(other), replaces: true) }
pub fn bring_back_drawing() { take_step(it => it.bring_back(), replaces: true) }

// It starts from the newest save, which may be another tab's.
fn take_step(step: pure fn(edit Desk), replaces: Bool = false) {
  before = @saved_desk.change(it => {
    found = copy it
    step(edit it)
    found
  })

  if before == @saved_desk.value { return }
  @history.record(Version { desk: before, replacements: @replacements })
  if replaces { @replacements += 1 }
}

pub fn undo_drawing() {
  var earlier = Version { desk: @saved_desk.value, replacements: @replacements }
  if @history.undo(edit earlier) { return_to(earlier) }
}

pub fn redo_drawing() {
  var later = Version { desk: @saved_desk.value, replacements: @replacements }
  if @history.redo(edit later) { return_to(later) }
}

// Moving a mark isn't a step, so the marks only change along with the whole drawing.
fn return_to(version: Version) {
  is_other_drawing = version.replacements != @replacements
  @replacements = version.replacements
  @saved_desk.change(it => {
    it.return_to(version.desk)
    if is_other_drawing { it.move_marks(version.desk.entry, version.desk.exit) }
  })
}
