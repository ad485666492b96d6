// Reads the tracing pattern back from the page, and finds what's wrong with it. Text is measured by
// the browser, and nothing here is shared with the code that lays the pattern out.
import test_tabs { BoundingBox, BrowserTab, css }
import vectors { vec2 }
import ../geometry/vector { Vector }
import ./pages { path_of }

// `pen` is the width that style.css gives it.
pub data Line { from: Vector, to: Vector, pen: F64 = 0.0 }
pub data Arrow { shaft: Line, barb: Line }

// All of it is in the pattern's own units, and in the order that it's drawn.
pub data Printed {
  texts: List<Text>,
  numbers: List<BoundingBox>,
  arrows: List<Arrow>,
  labels: List<BoundingBox>,
  marks: List<BoundingBox>,
  lines: List<Line>,
}

pub fn Printed.new(tab: BrowserTab) -> Printed {
  strokes = lines_of(tab, "arrows", 130.0)
  Printed {
    texts: tab.texts(css("#pattern .sign")),
    numbers: boxes_of(tab, "#pattern .sign"),
    arrows: strokes.chunks(2).map(pair => Arrow { shaft: pair[0], barb: pair[1] }),
    labels: boxes_of(tab, "#pattern .thread"),
    marks: boxes_of(tab, "#pattern .start, #pattern .stop"),
    lines: lines_of(tab, "stitches", 220.0)
      + lines_of(tab, "retraces", 520.0)
      + lines_of(tab, "jumps", 180.0),
  }
}

fn numbers_in(text: Str) -> List<F64> {
  text.words().list().map(word => word.to_float() else panic("it isn't a number"))
}

fn lines_of(tab: BrowserTab, class: Str, pen: F64) -> List<Line> {
  var lines = List<Line>()
  for run in path_of(tab, "#pattern .{class}").split('M') {
    points = numbers_in(run.replace("L", " ")).chunks(2).map(pair => vec2(pair[0], pair[1]))
    for i in 1..points.size { lines.push(Line { from: points[i - 1], to: points[i], pen }) }
  }

  lines
}

fn view_box(tab: BrowserTab, selector: Str) -> BoundingBox {
  [x, y, width, height] = numbers_in(tab.attribute(css(selector), "viewBox") else "")
    else panic("a viewBox has four numbers")
  BoundingBox { x, y, width, height }
}

fn boxes_of(tab: BrowserTab, selector: Str) -> List<BoundingBox> {
  (screen, shown) = (tab.bounding_box(css(".preview")), view_box(tab, ".preview"))
  scale = max(shown.width / screen.width, shown.height / screen.height)
  tab.bounding_boxes(css(selector)).map(box => {
    corner = middle_of(shown) + (vec2(box.x, box.y) - middle_of(screen)) * scale
    BoundingBox { x: corner.x, y: corner.y, width: box.width * scale, height: box.height * scale }
  })
}

pub fn middle_of(box: BoundingBox) -> Vector {
  vec2(box.x + box.width / 2.0, box.y + box.height / 2.0)
}

pub fn Line.middle(self) -> Vector { @from.mix(@to, 0.5) }
pub fn Line.direction(self) -> Vector { (@to - @from).normalize_or_zero() }

// How far along the line, from 0 to 1, it comes nearest to a place.
fn Line.part_nearest(self, place: Vector) -> F64 {
  if @from == @to { return 0.0 }
  ((place - @from).dot(@to - @from) / (@to - @from).length_squared()).clamp(0.0, 1.0)
}

fn Line.distance_to(self, place: Vector) -> F64 {
  (@from.mix(@to, @part_nearest(place)) - place).length()
}

fn Line.divides(self, other: Line) -> Bool {
  (@to - @from).cross(other.from - @from) * (@to - @from).cross(other.to - @from) < 0.0
}

fn Line.touches(self, other: Line) -> Bool {
  reach = (@pen + other.pen) / 2.0
  (@divides(other) and other.divides(self))
    or min(@distance_to(other.from), @distance_to(other.to)) <= reach
    or min(other.distance_to(@from), other.distance_to(@to)) <= reach
}

fn Line.enters(self, box: BoundingBox) -> Bool {
  (low, high) = (vec2(box.x, box.y), vec2(box.x + box.width, box.y + box.height))
  if @distance_to(middle_of(box)) > box.width + box.height + @pen { return false }
  corners = [low, vec2(high.x, low.y), high, vec2(low.x, high.y), low]
  @from.max(low).min(high) == @from
    or [0, 1, 2, 3].any(i => @touches(Line { from: corners[i], to: corners[i + 1] }))
}

fn Arrow.touches(self, line: Line) -> Bool { @shaft.touches(line) or @barb.touches(line) }

// A sentence for each thing that's printed over another.
pub fn Printed.overprints(self) -> List<Text> {
  var found = List<Text>()
  for i, box in @numbers {
    name = @texts[i]
    if @numbers.count(other => other.overlaps(box)) > 1 { found.push("{name} is on a number") }
    if @labels.any(label => label.overlaps(box)) { found.push("{name} is on a Start label") }
    if @marks.any(mark => mark.overlaps(box)) { found.push("{name} is on a mark") }
    if @lines.any(line => line.enters(box)) { found.push("{name} is on a line") }
    if @arrows.any(arrow => arrow.shaft.enters(box) or arrow.barb.enters(box)) {
      found.push("{name} is on an arrow")
    }
  }

  for i, arrow in @arrows {
    if @arrows[..i].any(other => other.touches(arrow.shaft) or other.touches(arrow.barb)) {
      found.push("arrow {i + 1} is on another")
    }
  }

  for i, label in @labels {
    if @labels[..i].any(other => other.overlaps(label)) {
      found.push("Start label {i + 1} is on another")
    }
  }

  found
}

// How many numbers the Export stage says were left out, or none if it says nothing.
pub fn numbers_left_out(tab: BrowserTab) -> Int? {
  notice = try tab.texts(css(".panel small")).first_where(text => text.contains("number"))
  notice.cut(' ').0.replace(",", "").to_int() else panic("it begins with a count")
}
