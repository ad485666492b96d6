// Takes the lines out of an SVG file. Every shape gives its outline, whatever it's painted with.
import html { Tag }
import vectors { vec2 }
import ./outline { Outline, ellipse }
import ./path_data { numbers_in, read_path }
import ./transform { Transform, read_transform, shift }

// A small file can ask for a great deal, since <use> elements can repeat each other.
const most_work = 400_000

pub data TooDetailed {}

pub data LineArt {
  outlines: List<Outline> = [],
  // Whether it also has text or photographs, which aren't lines.
  has_more: Bool = false,
}

data Element { tag: Tag, children: List<Size> = [] }

type Document {
  elements: List<Element> = [],
  ids: Map<Text, Size> = Map(),
  // This is the outermost <svg>.
  root: Size? = none,
}

type Tracer { art: LineArt = LineArt {}, work: Int = 0 }

pub fn read_svg(source: Str) -> LineArt fails TooDetailed {
  document = parse(source)
  root = document.root else return LineArt {}
  var tracer = Tracer {}
  tracer.trace(document, root, Transform {}) catch TooDeep { .. } { fail TooDetailed {} }
  tracer.art
}

fn parse(source: Str) -> Document {
  var document = Document {}, open = List<Size>()
  for token in html.tokens(source) {
    match token {
      :start(tag) => {
        number = document.elements.size
        if open.last() is some(parent) { document.elements[parent].children.push(number) }
        if tag.get("id") is some(id) { document.ids[id] = number }
        if tag.name == "svg" and document.root is none { document.root = number }
        if not tag.is_self_closing { open.push(number) }
        document.elements.push(Element { tag })
      }
      :end(name) => if open.last() is some(last) and document.elements[last].tag.name == name {
        _ = open.pop()
      }
      else => {}
    }
  }

  document
}

fn Tracer.trace(edit self, document: Document, number: Size, outer: Transform)
    fails TooDetailed | TooDeep {
  max_depth 100

  Element { tag, children } = document.elements[number]
  @spend(1)
  if is_hidden(tag) or is_backdrop(tag, document) { return }
  place = outer.after(read_transform(tag.get("transform") else ""))
  match tag.name {
    "svg" | "g" | "a" | "switch" => for child in children { @trace(document, child, place) }
    "use" => for used in document.used_by(tag) {
      @trace(document, used, place.after(shift(size(tag, "x"), size(tag, "y"))))
    }
    "text" | "image" => @art.has_more = true
    else => for outline in shape(tag) {
      @spend(outline.size)
      @art.outlines.push(outline.map(point => place.apply(point)))
    }
  }
}

fn Tracer.spend(edit self, work: Int) {
  @work += work
  if @work > most_work { fail TooDetailed {} }
}

fn Document.used_by(self, tag: Tag) -> List<Size> {
  link = tag.get("href") else tag.get("xlink:href") else ""
  number = @ids.get(link.strip_prefix("#") else return []) else return []
  if @elements[number].tag.name == "symbol" { @elements[number].children } else { [number] }
}

fn is_hidden(tag: Tag) -> Bool {
  style = (tag.get("style") else "").replace(" ", "")
  tag.get("display") == "none" or style.contains("display:none")
}

// Many programs put a rectangle with no outline behind a drawing, to color the page.
fn is_backdrop(tag: Tag, document: Document) -> Bool {
  if tag.name != "rect" or (tag.get("stroke") else "none") != "none" { return false }
  root = document.elements[document.root else return false]
  page = match numbers_in(root.tag.get("viewbox") else "") {
    [_, _, width, height] => (width, height)
    else => (size(root.tag, "width"), size(root.tag, "height"))
  }

  tag.get("width") == "100%" or (size(tag, "width"), size(tag, "height")) == page
}

fn size(tag: Tag, name: Str) -> F64 { numbers_in(tag.get(name) else "").first() else 0.0 }

fn shape(tag: Tag) -> List<Outline> {
  center = vec2(size(tag, "cx"), size(tag, "cy"))
  match tag.name {
    "path" => read_path(tag.get("d") else "")
    "polyline" => read_path("M{tag.get("points") else ""}")
    "polygon" => read_path("M{tag.get("points") else ""}z")
    "line" => [[vec2(size(tag, "x1"), size(tag, "y1")), vec2(size(tag, "x2"), size(tag, "y2"))]]
    "circle" => [ellipse(center, vec2(size(tag, "r"), size(tag, "r")))]
    "ellipse" => [ellipse(center, vec2(size(tag, "rx"), size(tag, "ry")))]
    "rect" => rectangle(tag)
    else => []
  }
}

fn rectangle(tag: Tag) -> List<Outline> {
  (width, height) = (size(tag, "width"), size(tag, "height"))

  // A corner that's given one radius is round.
  rx = min(size(tag, if tag.get("rx") is none { "ry" } else { "rx" }), width / 2.0)
  ry = min(size(tag, if tag.get("ry") is none { "rx" } else { "ry" }), height / 2.0)
  (across, down, corner) = (width - 2.0 * rx, height - 2.0 * ry, "a{rx} {ry} 0 0 1")
  top_and_right = "h{across} {corner} {rx} {ry} v{down} {corner} {-rx} {ry}"
  bottom_and_left = "h{-across} {corner} {-rx} {-ry} v{-down} {corner} {rx} {-ry}"
  read_path("M{size(tag, "x") + rx} {size(tag, "y")} {top_and_right} {bottom_and_left}")
}
