// Takes the lines out of an SVG file. Every shape gives its outline, whatever it's painted with.
import html { Tag }
import vectors { vec2 }
import ../geometry/vector { Vector }
import ./outline { Outline, ellipse }
import ./path_data { numbers_in, read_path }
import ./style { Style, hides_all }
import ./transform { Transform, read_transform, shift }

// A small file can ask for a great deal, since <use> elements can repeat each other.
const most_work = 400_000

pub data TooDetailed {}

pub data LineArt {
  outlines: List<Outline> = [],
  // Whether it also has text or photographs, which aren't lines.
  has_more: Bool = false,
  // Whether a rectangle was left out because it only colors the page.
  has_backdrop: Bool = false,
}

data Element { tag: Tag, children: List<Size> = [] }

type Document {
  elements: List<Element> = [],
  ids: Map<Text, Size> = Map(),
  // This is the outermost <svg>.
  root: Size? = none,
  // Whether a style sheet gives outlines to some shapes, though we can't tell which.
  has_stroke_rules: Bool = false,
}

// What an element has from those that it's in.
data Context { place: Transform = Transform {}, style: Style = Style {} }

type Tracer { art: LineArt = LineArt {}, work: Int = 0 }

pub fn read_svg(source: Str) -> LineArt fails TooDetailed {
  document = parse(source)
  root = document.root else return LineArt {}
  var tracer = Tracer {}
  tracer.trace(document, root, Context {}) catch TooDeep { .. } { fail TooDetailed {} }
  tracer.art
}

fn parse(source: Str) -> Document {
  var document = Document {}, open = List<Size>()
  for token in html.tokens(source) {
    match token {
      :start(tag) => {
        number = document.elements.size
        if open.last() is some(parent) { document.elements[parent].children.push(number) }
        if tag.get("id") is some(id) and not document.ids.has(id) { document.ids[id] = number }
        if tag.name == "svg" and document.root is none { document.root = number }
        if not tag.is_self_closing { open.push(number) }
        document.elements.push(Element { tag })
      }
      :end(name) => if open.last() is some(last) and document.elements[last].tag.name == name {
        _ = open.pop()
      }
      :text(text) => if open.last() is some(last) and document.elements[last].tag.name == "style" {
        if text.contains("stroke") { document.has_stroke_rules = true }
      }
      else => {}
    }
  }

  document
}

fn Tracer.trace(edit self, document: Document, number: Size, outer: Context)
    fails TooDetailed | TooDeep {
  max_depth 100

  Element { tag, children } = document.elements[number]
  @spend(1)
  if hides_all(tag) { return }
  place = outer.place.after(read_transform(tag.get("transform") else ""))
  inner = Context { place, style: outer.style.within(tag) }
  match tag.name {
    "svg" | "g" | "a" => for child in children { @trace(document, child, inner) }
    "switch" => if children.first_where(it => can_show(document.elements[it].tag)) is some(child) {
      @trace(document, child, inner)
    }
    "use" => for used in document.used_by(tag) {
      @trace(document, used, Context {
        ..inner,
        place: place.after(shift(size(tag, "x"), size(tag, "y"))),
      })
    }
    else => if inner.style.is_visible { @draw(document, tag, inner) }
  }
}

fn Tracer.draw(edit self, document: Document, tag: Tag, context: Context) {
  if tag.name is "text" | "image" { @art.has_more = true }
  if is_backdrop(tag, context, document) {
    @art.has_backdrop = true
    return
  }

  for outline in shape(tag) {
    @spend(outline.size)
    @art.outlines.push(outline.map(point => context.place.apply(point)))
  }
}

fn Tracer.spend(edit self, work: Int) {
  @work += work
  if @work > most_work { fail TooDetailed {} }
}

fn Document.used_by(self, tag: Tag) -> List<Size> {
  link = tag.get("href") else tag.get("xlink:href") else ""
  number = @ids.get(link.strip_prefix("#") else return []) else return []
  if @elements[number].tag.name == "symbol" { @elements[number].children } else { [number] }
}

// A <switch> shows the first of its children that asks for nothing special.
fn can_show(tag: Tag) -> Bool {
  tag.name is not ("title" | "desc" | "metadata")
    and tag.get("requiredextensions") is none
    and tag.get("systemlanguage") is none
}

// Many programs put a rectangle with no outline behind a drawing, to color the page.
fn is_backdrop(tag: Tag, context: Context, document: Document) -> Bool {
  if tag.name != "rect" or context.style.is_stroked or document.has_stroke_rules { return false }
  root = document.elements[document.root else return false].tag
  if tag.get("width") == "100%" and tag.get("height") == "100%" { return true }
  (page_corner, page) = match numbers_in(root.get("viewbox") else "") {
    [x, y, width, height] => (vec2(x, y), vec2(width, height))
    else => (Vector.zero(), vec2(size(root, "width"), size(root, "height")))
  }

  corner = vec2(size(tag, "x"), size(tag, "y"))
  opposite = corner + vec2(size(tag, "width"), size(tag, "height"))
  (a, b) = (context.place.apply(corner), context.place.apply(opposite))
  (a.min(b) - page_corner).length() + (a.max(b) - page_corner - page).length()
    < page.length() / 50.0
}

fn size(tag: Tag, name: Str) -> F64 { numbers_in(tag.get(name) else "").first() else 0.0 }

fn shape(tag: Tag) -> List<Outline> {
  center = vec2(size(tag, "cx"), size(tag, "cy"))
  match tag.name {
    "path" => read_path(tag.get("d") else "")
    "polyline" => read_path("M{tag.get("points") else ""}")
    "polygon" => read_path("M{tag.get("points") else ""}z")
    "line" => [[vec2(size(tag, "x1"), size(tag, "y1")), vec2(size(tag, "x2"), size(tag, "y2"))]]
    "circle" => [ellipse(center, vec2(size(tag, "r"), size(tag, "r")))]
    "ellipse" => [ellipse(center, vec2(size(tag, "rx"), size(tag, "ry")))]
    "rect" => rectangle(tag)
    else => []
  }
}

fn rectangle(tag: Tag) -> List<Outline> {
  (width, height) = (size(tag, "width"), size(tag, "height"))

  // A corner that's given one radius is round.
  rx = min(size(tag, if tag.get("rx") is none { "ry" } else { "rx" }), width / 2.0)
  ry = min(size(tag, if tag.get("ry") is none { "rx" } else { "ry" }), height / 2.0)
  (across, down, corner) = (width - 2.0 * rx, height - 2.0 * ry, "a{rx} {ry} 0 0 1")
  top_and_right = "h{across} {corner} {rx} {ry} v{down} {corner} {-rx} {ry}"
  bottom_and_left = "h{-across} {corner} {-rx} {-ry} v{-down} {corner} {rx} {-ry}"
  read_path("M{size(tag, "x") + rx} {size(tag, "y")} {top_and_right} {bottom_and_left}")
}
