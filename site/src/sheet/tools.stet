// What a drag across the sheet does with each tool.
import vectors { vec2 }
import ../geometry/clipping { clipped }
import ../geometry/outline { Outline, ellipse }
import ../geometry/segment { Segment }
import ../geometry/stroke { Stroke }
import ../geometry/vector { Vector, nearest_point }
import ./pen { pen_line, pen_spacing }
import ./sketch { Sketch, sheet_center, sheet_size, strokes_of }
import ./symmetry { Symmetry }

const eraser_radius = 1000.0

pub table Tool | label: Str | key: Literal {
  pen          | "Pen"      | "p"
  line         | "Line"     | "l"
  circle       | "Circle"   | "c"
  eraser       | "Eraser"   | "e"
}

pub type Drag {
  tool: Tool,
  symmetry: Symmetry,
  path: Outline,
  // The sketch as it was when the drag began, less whatever has been erased since.
  pub readonly sketch: Sketch,
}

pub fn Drag.new(tool: Tool, symmetry: Symmetry, sketch: Sketch, start: Vector) -> Drag {
  var drag = Drag { tool, symmetry, path: [start], sketch }
  drag.move_to(start)
  drag
}

pub fn Drag.move_to(edit self, place: Vector) {
  last = copy @path[@path.size - 1]
  match @tool {
    :pen => @path.push(place)
    :line | :circle => @path = [@path[0], place]
    :eraser => {
      for sweep in @symmetry.copies([last, place], sheet_center) { @erase(sweep) }
      @path = [place]
    }
  }
}

fn Drag.erase(edit self, sweep: Outline) {
  (from, to) = clipped(sweep[0], sweep[1], sheet_size) else return
  path = Segment { from: nearest_point(from), to: nearest_point(to) }
  @sketch = @sketch.erasing(path, eraser_radius)
}

// The strokes that the drag would add if it ended now.
pub fn Drag.strokes(self) -> List<Stroke> {
  (start, end) = (@path[0], @path[@path.size - 1])
  radius = (end - start).length()
  outline = match @tool {
    :pen => pen_line(@path)
    :line if radius >= pen_spacing => copy @path
    :circle if radius >= pen_spacing => ellipse(start, vec2(radius, radius))
    else => return []
  }

  strokes_of(@symmetry.copies(outline, sheet_center))
}

// Returns none if the sheet is too full for the new strokes.
pub fn Drag.outcome(self) -> Sketch? { @sketch.adding(@strokes()) }
