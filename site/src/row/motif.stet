// The cleaned drawing with its two marks, as it lies on the sheet.
import ../clean/clean { shortest_stroke }
import ../geometry/point { Point }
import ../geometry/stroke { Stroke }
import ../rules/turning { Marks }
import ./marks { are_connected, first_marks, on_line, split_at }

pub table Mark | label: Str {
  entry        | "Entry"
  exit         | "Exit"
}

pub type Motif {
  // Each mark is at the end of one of these.
  pub readonly strokes: List<Stroke>,
  pub readonly marks: Marks,
  pub readonly is_connected: Bool,
}

// `entry` and `exit` are where the marks were moved to, if they were. It's none if there are no
// lines.
pub fn Motif.new(cleaned: [Stroke], entry: Point? = none, exit: Point? = none) -> Motif? {
  first = try first_marks(cleaned)
  marks = Marks {
    entry: settled(cleaned, entry) else first.entry,
    exit: settled(cleaned, exit) else first.exit,
  }

  strokes = split_at(split_at(cleaned, marks.entry), marks.exit)
  Motif { is_connected: are_connected(strokes, marks), strokes, marks }
}

// Where a mark that was moved goes on these lines. It doesn't cut a speck off the end of one.
pub fn settled(cleaned: [Stroke], mark: Point?) -> Point? {
  on_line(cleaned, try mark, shortest_stroke)
}

pub fn Motif.place_of(self, mark: Mark) -> Point {
  if mark is :entry { @marks.entry } else { @marks.exit }
}

// How far it's turned to make the marks level, in degrees clockwise.
pub fn Motif.turn(self) -> F64 {
  Marks { entry, exit } = @marks
  F64(entry.y - exit.y).atan2(F64(exit.x - entry.x)).to_degrees()
}
