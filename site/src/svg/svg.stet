// Takes the lines out of an SVG file. Every shape that's painted, and isn't off the page, gives its
// outline.
import html { Tag }
import vectors { vec2 }
import ../geometry/outline { Outline, without_pauses }
import ../geometry/vector { Vector }
import ./document { Document, Element }
import ./gradients { servers_in }
import ./page { meets_page, page_of }
import ./paint { Servers, Sight, most_seen }
import ./shapes { figure_of }
import ./style { Style }
import ./transform { Transform, read_transform, shift }
import ./viewport { Frame, fitting, pair, view_of }

// A browser gives this much room to a file that doesn't say how large it is.
const usual_room: Vector = vec2(300.0, 150.0)

// A small file can ask for a great deal, since <use> elements can repeat each other.
const most_work = 400_000

// A step that's only this share of the page comes from rounding, and has no length.
const rounding = 1e-12

pub data TooDetailed {}

pub data LineArt {
  outlines: List<Outline> = [],
  // Whether it also has text or photographs, which aren't lines.
  has_text_or_pictures: Bool = false,
  // Whether a rectangle was left out because it only colors the page.
  has_backdrop: Bool = false,
  // Whether a shape was left out because it's off the page.
  has_scraps: Bool = false,
  // Whether it has clipping, markers or styles that were ignored.
  is_approximate: Bool = false,
}

// What an element has from those that it's in. Its percentages are of `room`.
data Context { place: Transform, room: Vector, style: Style }

// A background would fill `shown`. There's no `page` if the file doesn't say how large it is.
type Walk { shown: Frame, page: Frame?, servers: Servers, art: LineArt, work: Int = 0 }

// The outlines are in the units of the file's own viewBox.
pub fn read_svg(source: Str) -> LineArt fails TooDetailed {
  document = Document(source)
  root = document.root else return LineArt {}
  tag = document.elements[root].tag
  shown = view_of(tag, pair(tag, "width", "height", usual_room, missing: usual_room))
  size = pair(tag, "width", "height", shown.size, missing: shown.size)

  // The art will be scaled and centered anyway, so all that matters of its size is any stretching.
  fit = fitting(tag, Frame { corner: Vector.zero(), size })
  stretch = if fit.down.y > 0.0 and fit.across.x > 0.0 { fit.down.y / fit.across.x } else { 1.0 }
  var walk = Walk {
    shown,
    page: page_of(tag),
    servers: servers_in(document) catch TooDeep { .. } { fail TooDetailed {} },
    art: LineArt { is_approximate: not document.unread.is_empty() },
  }

  style = Style { may_be_moved: document.unread.has(:movement) }
  context = Context { place: Transform {}, room: shown.size, style }
  walk.visit(document, root, context) catch TooDeep { .. } { fail TooDetailed {} }

  // The outermost transform moves the page along with its contents, so it comes last.
  place = Transform { down: vec2(0.0, stretch) }.after(transform_of(tag))
  LineArt { ..walk.art, outlines: placed(walk.art.outlines, place) }
}

fn transform_of(tag: Tag) -> Transform { read_transform(tag.get("transform") else "") }

fn placed(outlines: [Outline], place: Transform) -> List<Outline> {
  outlines.map(outline => outline.map(point => place.apply(point)))
}

// `user` is the <use> that's drawing this element, if any.
fn Walk.visit(edit self, document: Document, number: Size, outer: Context, user: read Tag? = none)
    fails TooDetailed | TooDeep {
  max_depth 100

  Element { tag, children, own, .. } = document.elements[number]
  @spend(1)
  style = outer.style.within(own)
  if style.hides_all() or (tag.name == "symbol" and user is none) { return }
  if style.has_unfollowed() { @art.is_approximate = true }
  place = if number == document.root { outer.place } else { outer.place.after(transform_of(tag)) }
  inner = Context { place, room: outer.room, style }
  match tag.name {
    "svg" | "symbol" if number != document.root => {
      inside = inner.inside(tag, user) else return
      for child in children { @visit(document, child, inside) }
    }
    "svg" | "g" | "a" => for child in children { @visit(document, child, inner) }
    "switch" => if children.first_where(it => can_show(document.elements[it].tag)) is some(child) {
      @visit(document, child, inner)
    }
    "use" => if document.linked_from(tag) is some(used) {
      at = pair(tag, "x", "y", inner.room)
      @visit(document, used, Context { ..inner, place: place.after(shift(at.x, at.y)) }, user: tag)
    }
    else => if inner.style.is_visible { @visit_shape(document, tag, inner) }
  }
}

// For the contents of a nested <svg> or a <symbol>. It's none if they're given no room.
fn Context.inside(self, tag: Tag, user: read Tag?) -> Context? {
  var size = pair(tag, "width", "height", @room, missing: @room)
  if user is some(use) { size = pair(use, "width", "height", @room, missing: size) }
  frame = Frame { corner: pair(tag, "x", "y", @room), size }
  if frame.is_empty() { return none }
  Context { ..self, place: @place.after(fitting(tag, frame)), room: view_of(tag, size).size }
}

fn Walk.visit_shape(edit self, document: Document, tag: Tag, context: Context) {
  if tag.name is "text" | "image" { @art.has_text_or_pictures = true }

  (fill, stroke) = (context.style.fill_sight(@servers), context.style.stroke_sight(@servers))
  may_be_stroked = stroke is not :clear or document.unread.has(:paint)
  if not may_be_stroked and fill is :clear { return }
  figure = figure_of(tag, context.room)
  @spend(figure.outlines.sum(outline => outline.size))
  hair = @shown.size.length() * rounding
  outlines = placed(figure.outlines, context.place).filter_map(it => without_pauses(it, hair))
  if outlines.is_empty() { return }

  // Straight lines have no inside to fill, so a stroke that's been made clear hides them.
  is_given_stroke = context.style.has_stroke()
  if is_given_stroke and not may_be_stroked and outlines.all(it => it.size == 2) { return }
  if most_seen([fill, stroke]) is :unknown { @art.is_approximate = true }

  // Many programs put a rectangle with no outline behind a drawing, to color the page.
  if not may_be_stroked and outlines is [only] and @is_backdrop(only, is_rect: tag.name == "rect") {
    @art.has_backdrop = true
  } else if not context.style.may_be_moved
      and @is_off_page(outlines, context.place.reach() * figure.bulge) {
    @art.has_scraps = true
  } else {
    @art.outlines.append(outlines)
  }
}

fn Walk.is_off_page(self, outlines: [Outline], slack: Vector) -> Bool {
  @page is some(page) and not outlines.any(outline => meets_page(outline, page, slack))
}

// A <rect> may have round corners, but any other shape has to fill the page.
fn Walk.is_backdrop(self, outline: Outline, is_rect: Bool) -> Bool {
  var low = outline[0], high = outline[0], area = 0.0
  for i in 1..outline.size {
    (low, high) = (low.min(outline[i]), high.max(outline[i]))
    area += (outline[i - 1] - outline[0]).cross(outline[i] - outline[0]) / 2.0
  }

  off = (low - @shown.corner).length() + (high - @shown.corner - @shown.size).length()
  is_filled = is_rect or area.abs() >= 0.999 * (high.x - low.x) * (high.y - low.y)
  is_filled and off < @shown.size.length() / 50.0
}

fn Walk.spend(edit self, work: Int) {
  @work += work
  if @work > most_work { fail TooDetailed {} }
}

// A <switch> shows the first of its children that asks for nothing special.
fn can_show(tag: Tag) -> Bool {
  tag.name is not ("title" | "desc" | "metadata")
    and tag.get("requiredextensions") is none
    and tag.get("systemlanguage") is none
}
