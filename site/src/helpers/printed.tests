// Reads the tracing pattern back from the page, and finds what's wrong with it. Text is measured by
// the browser, and nothing here is shared with the code that lays the pattern out.
import test_tabs { BoundingBox, BrowserTab, css }
import vectors { vec2 }
import ../geometry/vector { Vector }
import ./pages { path_of }

// `pen` is the width that style.css gives it.
pub data Line { from: Vector, to: Vector, pen: F64 = 0.0 }
pub data Arrow { shaft: Line, barb: Line }

// All of it is in the pattern's own units, and in the order that it's drawn.
pub data Printed {
  texts: List<Text>,
  numbers: List<BoundingBox>,
  arrows: List<Arrow>,
  labels: List<BoundingBox>,
  marks: List<BoundingBox>,
  lines: List<Line>,
}

pub fn Printed.new(tab: BrowserTab) -> Printed {
  strokes = lines_of(tab, "arrows", 130.0)
  Printed {
    texts: tab.texts(css("#pattern .sign")),
    numbers: boxes_of(tab, "#pattern .sign"),
    arrows: strokes.chunks(2).map(pair => Arrow { shaft: pair[0], barb: pair[1] }),
    labels: boxes_of(tab, "#pattern .thread"),
    marks: boxes_of(tab, "#pattern .start, #pattern .stop"),
    lines: lines_of(tab, "stitches", 220.0) + lines_of(tab, "retraces", 520.0),
  }
}

fn numbers_in(text: Str) -> List<F64> {
  text.words().list().map(word => word.to_float() else panic("it isn't a number"))
}

fn lines_of(tab: BrowserTab, class: Str, pen: F64) -> List<Line> {
  var lines = List<Line>()
  for run in path_of(tab, "#pattern .{class}").split('M') {
    points = numbers_in(run.replace("L", " ")).chunks(2).map(pair => vec2(pair[0], pair[1]))
    for i in 1..points.size { lines.push(Line { from: points[i - 1], to: points[i], pen }) }
  }

  lines
}

fn view_box(tab: BrowserTab, selector: Str) -> BoundingBox {
  [x, y, width, height] = numbers_in(tab.attribute(css(selector), "viewBox") else "")
    else panic("a viewBox has four numbers")
  BoundingBox { x, y, width, height }
}

fn boxes_of(tab: BrowserTab, selector: Str) -> List<BoundingBox> {
  (screen, shown) = (tab.bounding_box(css(".preview")), view_box(tab, ".preview"))
  scale = max(shown.width / screen.width, shown.height / screen.height)
  tab.bounding_boxes(css(selector)).map(box => {
    corner = middle_of(shown) + (vec2(box.x, box.y) - middle_of(screen)) * scale
    BoundingBox { x: corner.x, y: corner.y, width: box.width * scale, height: box.height * scale }
  })
}

pub fn middle_of(box: BoundingBox) -> Vector {
  vec2(box.x + box.width / 2.0, box.y + box.height / 2.0)
}

pub fn Line.middle(self) -> Vector { @from.mix(@to, 0.5) }
pub fn Line.direction(self) -> Vector { (@to - @from).normalize_or_zero() }

// How far along the line, from 0 to 1, it comes nearest to a place.
fn Line.part_nearest(self, place: Vector) -> F64 {
  if @from == @to { return 0.0 }
  ((place - @from).dot(@to - @from) / (@to - @from).length_squared()).clamp(0.0, 1.0)
}

fn Line.distance_to(self, place: Vector) -> F64 {
  (@from.mix(@to, @part_nearest(place)) - place).length()
}

// This is only a quick way to pass over most lines. It's true of all within half an inch.
fn Line.is_around(self, place: Vector) -> Bool {
  min(@from.x, @to.x) - 5000.0 <= place.x <= max(@from.x, @to.x) + 5000.0
    and min(@from.y, @to.y) - 5000.0 <= place.y <= max(@from.y, @to.y) + 5000.0
}

fn Line.divides(self, other: Line) -> Bool {
  (@to - @from).cross(other.from - @from) * (@to - @from).cross(other.to - @from) < 0.0
}

fn Line.touches(self, other: Line) -> Bool {
  reach = (@pen + other.pen) / 2.0
  (@divides(other) and other.divides(self))
    or min(@distance_to(other.from), @distance_to(other.to)) <= reach
    or min(other.distance_to(@from), other.distance_to(@to)) <= reach
}

fn Line.enters(self, box: BoundingBox) -> Bool {
  (low, high) = (vec2(box.x, box.y), vec2(box.x + box.width, box.y + box.height))
  corners = [low, vec2(high.x, low.y), high, vec2(low.x, high.y), low]
  @from.max(low).min(high) == @from
    or [0, 1, 2, 3].any(i => @touches(Line { from: corners[i], to: corners[i + 1] }))
}

fn Arrow.touches(self, line: Line) -> Bool { @shaft.touches(line) or @barb.touches(line) }

// A sentence for each thing that's printed over another.
pub fn Printed.overprints(self) -> List<Text> {
  var found = List<Text>()
  for i, box in @numbers {
    (name, middle) = (@texts[i], middle_of(box))
    lines = @lines.filter(line => line.is_around(middle))
    arrows = @arrows.filter(arrow => arrow.shaft.is_around(middle))
    if @numbers.count(other => other.overlaps(box)) > 1 { found.push("{name} is on a number") }
    if @labels.any(label => label.overlaps(box)) { found.push("{name} is on a Start label") }
    if @marks.any(mark => mark.overlaps(box)) { found.push("{name} is on a mark") }
    if lines.any(line => line.enters(box)) { found.push("{name} is on a line") }
    if arrows.any(arrow => arrow.shaft.enters(box) or arrow.barb.enters(box)) {
      found.push("{name} is on an arrow")
    }
  }

  for i, arrow in @arrows {
    others = @arrows[..i].filter(other => other.shaft.is_around(arrow.shaft.from))
    if others.any(other => other.touches(arrow.shaft) or other.touches(arrow.barb)) {
      found.push("arrow {i + 1} is on another")
    }
  }

  for i, label in @labels {
    if @labels[..i].any(other => other.overlaps(label)) {
      found.push("Start label {i + 1} is on another")
    }
  }

  found
}

// A sentence for each number that doesn't lead the way that the machine sews. Each arrow has to be
// beside a stitch that's further on than the last one's, and nearer to no other line.
pub fn Printed.wrong_turns(self, sewn: [Line]) -> List<Text> {
  var found = List<Text>(), reached = -1.0
  positions = List.filled_by(sewn.size, k => k)
  for i, arrow in @arrows {
    (middle, name) = (arrow.shaft.middle(), @texts[i])
    around = positions.filter(k => sewn[k].is_around(middle))
    next = around.first_where(k => {
      sewn[k].distance_to(middle) <= 710.0
        and sewn[k].direction().dot(arrow.shaft.direction()) > 0.99
        and F64(k) + sewn[k].part_nearest(middle) > reached
    })

    match next {
      some(k) => reached = F64(k) + sewn[k].part_nearest(middle)
      none => found.push("{name} is off the path, out of turn or pointing the wrong way")
    }

    if around.any(k => sewn[k].distance_to(middle) < 500.0) {
      found.push("{name} is nearer to another line")
    }

    tie = Line { from: middle, to: middle_of(@numbers[i]) }
    if (tie.to - tie.from).length() > 2600.0 or around.any(k => sewn[k].touches(tie)) {
      found.push("{name} is parted from its arrow")
    }
  }

  found
}

// The stitches in the order that the machine is given them. Its file has y pointing up.
pub fn stitches_sewn(tab: BrowserTab, area_height: Int) -> List<Line> {
  tab.click("Download CSV")
  var stitches = List<Line>(), needle = Vector.zero()
  for row in tab.downloads()[0].text().lines()[1..] {
    (place, move) = row.cut_last(',')
    inches = numbers_in(place.replace(",", " "))
    hole = vec2(inches[0] * 10_000.0, F64(area_height) - inches[1] * 10_000.0)
    if move != "jump" { stitches.push(Line { from: needle, to: hole }) }
    needle = hole
  }

  stitches
}

// The numbers that no printed sheet has the whole of.
pub fn Printed.cut_off(self, tab: BrowserTab) -> List<BoundingBox> {
  sheets = List.filled_by(
    tab.count(css(".tile-name")),
    i => view_box(tab, ".sheets section:nth-child({i + 1}) svg"),
  )

  @numbers.filter(box => not sheets.any(sheet => {
    sheet.x <= box.x <= sheet.x + sheet.width - box.width
      and sheet.y <= box.y <= sheet.y + sheet.height - box.height
  }))
}

// How many numbers the Export stage says were left out, or none if it says nothing.
pub fn numbers_left_out(tab: BrowserTab) -> Int? {
  notice = try tab.texts(css(".panel small")).first_where(text => text.contains("number"))
  notice.cut(' ').0.replace(",", "").to_int() else panic("it begins with a count")
}
