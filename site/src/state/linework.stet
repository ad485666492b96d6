// The cleaned drawing, and the entry and the exit that are marked on it.
import ../clean/clean { clean }
import ../geometry/point { Point }
import ../geometry/stroke { Stroke }
import ../row/motif { Mark, Motif, settled }
import ./work

live gap = work.settings.gap
live doubling = work.settings.doubling

// Where the marks have been moved to, if they have.
live entry = work.desk.entry
live exit = work.desk.exit

// It's none if the drawing is too dense.
pub live cleaned = clean(work.drawing.strokes, @gap, @doubling)
pub live strokes: [Stroke] = @cleaned?.strokes else []
pub live motif = Motif(@strokes, @entry, @exit)

pub fn move_mark(mark: Mark, to: Point) {
  work.change_desk(it => {
    if mark is :entry { it.move_marks(to, copy it.exit) } else { it.move_marks(copy it.entry, to) }
  })
}

// A mark is shown at the nearest point on a line to where it's saved. So before the lines change,
// it's saved where it's shown, and goes on from there.
pub fn settle_marks() {
  if @entry is none and @exit is none { return }
  shown_entry = settled(@strokes, @entry) else @entry
  shown_exit = settled(@strokes, @exit) else @exit
  if (shown_entry, shown_exit) != (@entry, @exit) {
    work.change_desk(it => it.move_marks(shown_entry, shown_exit))
  }
}
