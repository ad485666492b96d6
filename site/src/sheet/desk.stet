// The drawing on the sheet, and the last one of the quilter's own that was replaced. They're saved
// as one value, so that a save that fails can't overwrite the first without keeping it.
import format { Flat }
import json { Json }
import ../geometry/point { Point }
import ./samples { Sample }
import ./sketch { Sketch }

// The sheet is written inline, so a Sketch that was saved by itself reads as a Desk.
pub type Desk {
  sheet: Flat<Sketch>,
  pub readonly kept: Sketch? = none,
  // Where the sheet's marks have been moved to, if they have.
  pub readonly entry: Point? = none,
  pub readonly exit: Point? = none,
}

pub Desk is Json

pub fn Desk.new(drawing: Sketch) -> Desk { Desk { sheet: Flat(drawing) } }

pub fn Desk.drawing(self) -> read Sketch { @sheet.value }

fn is_mine(drawing: Sketch) -> Bool {
  not drawing.strokes.is_empty() and Sample.all.all(sample => sample.sketch() != drawing)
}

spec fn Desk.latest_of_mine(self) -> Sketch? {
  if is_mine(@drawing()) { some(@drawing()) } else { @kept }
}

// For drawing and erasing.
pub fn Desk.revise(edit self, changed: Sketch) {
  claim @drawing() == changed and @kept == old @kept
  claim @entry == old @entry and @exit == old @exit

  @sheet = Flat(changed)
}

pub fn Desk.move_marks(edit self, entry: Point?, exit: Point?) {
  claim @entry == entry and @exit == exit
  claim @drawing() == old @drawing() and @kept == old @kept

  (@entry, @exit) = (entry, exit)
}

pub fn Desk.replace(edit self, other: Sketch) {
  spec before = old @drawing()
  claim @drawing() == other
  claim @entry is none and @exit is none
  claim @kept == if other != before and is_mine(before) { some(before) } else { old @kept }

  // Looking at a sample or a blank sheet never costs a drawing.
  claim if not is_mine(other) { @latest_of_mine() == old @latest_of_mine() }

  if other != @drawing() and is_mine(@drawing()) { @kept = @drawing() }
  @sheet = Flat(other)
  @move_marks(none, none)
}

pub fn Desk.can_bring_back(self) -> Bool { @kept is some(kept) and kept != @drawing() }

pub fn Desk.bring_back(edit self) {
  claim if old @kept is some(kept) { @drawing() == kept } else { self == old self }
  claim old @kept is none or (@entry is none and @exit is none)
  claim if old @can_bring_back() and is_mine(old @drawing()) {
    @kept == some(old @drawing())
  } else {
    @kept == old @kept
  }

  if @kept is some(kept) { @replace(copy kept) }
}

// This is all that Undo and Redo put back.
pub fn Desk.return_to(edit self, other: Desk, is_other_drawing: Bool) {
  @sheet = other.sheet

  // Going back to before any drawing was kept is no reason to let one go.
  if other.kept is not none { @kept = other.kept }

  // Moving a mark isn't a step, so the marks only change along with the whole drawing.
  if is_other_drawing { @move_marks(other.entry, other.exit) }
}
