// Takes the lines out of an SVG file, by walking its elements and asking judge.stet about each
// shape.
import html { Tag }
import vectors { vec2 }
import ../geometry/outline { Outline, without_pauses }
import ../geometry/vector { Vector }
import ./document { Document, Element }
import ./gradients { servers_in }
import ./judge { Judge, Shape }
import ./page { page_of }
import ./shapes { figure_of }
import ./style { Style }
import ./transform { Transform, read_transform, shift }
import ./viewport { Frame, fitting, pair, view_of }

// A browser gives this much room to a file that doesn't say how large it is.
const usual_room: Vector = vec2(300.0, 150.0)

// A small file can ask for a great deal, since <use> elements can repeat each other.
const most_work = 400_000

// A step that's only this share of the page comes from rounding, and has no length.
const rounding = 1e-12

pub data TooDetailed {}

pub data LineArt {
  outlines: List<Outline> = [],
  // Whether it also has text or photographs, which aren't lines.
  has_text_or_pictures: Bool = false,
  // Whether a rectangle was left out because it only colors the page.
  has_backdrop: Bool = false,
  // Whether a shape was left out because it's off the page.
  has_scraps: Bool = false,
  // Whether it has clipping, markers or styles that were ignored.
  is_approximate: Bool = false,
}

// What an element has from those that it's in. Its percentages are of `room`.
data Context { place: Transform, room: Vector, style: Style }

// A walk through the file's elements, and what it has gathered so far.
type Walk { judge: Judge, art: LineArt, work: Int = 0 }

// The outlines are in the units of the file's own viewBox.
pub fn read_svg(source: Str) -> LineArt fails TooDetailed {
  document = Document(source)
  root = document.root else return LineArt {}
  tag = document.elements[root].tag
  shown = view_of(tag, pair(tag, "width", "height", usual_room, missing: usual_room))
  size = pair(tag, "width", "height", shown.size, missing: shown.size)

  // The art will be scaled and centered anyway, so all that matters of its size is any stretching.
  fit = fitting(tag, Frame { corner: Vector.zero(), size })
  stretch = if fit.down.y > 0.0 and fit.across.x > 0.0 { fit.down.y / fit.across.x } else { 1.0 }
  judge = Judge {
    shown,
    page: page_of(tag),
    servers: servers_in(document) catch TooDeep { .. } { fail TooDetailed {} },
    has_unread_paint: document.unread.has(:paint),
  }

  var walk = Walk { judge, art: LineArt { is_approximate: not document.unread.is_empty() } }
  style = Style { may_be_moved: document.unread.has(:movement) }
  context = Context { place: Transform {}, room: shown.size, style }
  walk.visit(document, root, context) catch TooDeep { .. } { fail TooDetailed {} }

  // The outermost transform moves the page along with its contents, so it comes last.
  place = Transform { down: vec2(0.0, stretch) }.after(transform_of(tag))
  LineArt { ..walk.art, outlines: placed(walk.art.outlines, place) }
}

fn transform_of(tag: Tag) -> Transform { read_transform(tag.get("transform") else "") }

fn placed(outlines: [Outline], place: Transform) -> List<Outline> {
  outlines.map(outline => outline.map(point => place.apply(point)))
}

// `user` is the <use> that's drawing this element, if any.
fn Walk.visit(edit self, document: Document, number: Size, outer: Context, user: read Tag? = none)
    fails TooDetailed | TooDeep {
  max_depth 100

  Element { tag, children, own, .. } = document.elements[number]
  @spend(1)
  style = outer.style.within(own)
  if style.hides_all() or (tag.name == "symbol" and user is none) { return }
  if style.has_unfollowed() { @art.is_approximate = true }
  place = if number == document.root { outer.place } else { outer.place.after(transform_of(tag)) }
  inner = Context { place, room: outer.room, style }
  match tag.name {
    "svg" | "symbol" if number != document.root => {
      inside = inner.inside(tag, user) else return
      for child in children { @visit(document, child, inside) }
    }
    "svg" | "g" | "a" => for child in children { @visit(document, child, inner) }
    "switch" => if children.first_where(it => can_show(document.elements[it].tag)) is some(child) {
      @visit(document, child, inner)
    }
    "use" => if document.linked_from(tag) is some(used) {
      at = pair(tag, "x", "y", inner.room)
      @visit(document, used, Context { ..inner, place: place.after(shift(at.x, at.y)) }, user: tag)
    }
    else => if style.is_visible { @visit_shape(tag, inner) }
  }
}

// For the contents of a nested <svg> or a <symbol>. It's none if they're given no room.
fn Context.inside(self, tag: Tag, user: read Tag?) -> Context? {
  var size = pair(tag, "width", "height", @room, missing: @room)
  if user is some(use) { size = pair(use, "width", "height", @room, missing: size) }
  frame = Frame { corner: pair(tag, "x", "y", @room), size }
  if frame.is_empty() { return none }
  Context { ..self, place: @place.after(fitting(tag, frame)), room: view_of(tag, size).size }
}

fn Walk.visit_shape(edit self, tag: Tag, context: Context) {
  if tag.name is "text" | "image" { @art.has_text_or_pictures = true }
  painting = @judge.painting_of(context.style) else return
  shape = @shape_of(tag, context)
  verdict = @judge.verdict(shape, painting.look)
  if painting.is_guess and verdict is not :unseen { @art.is_approximate = true }
  match verdict {
    :backdrop => @art.has_backdrop = true
    :off_page => @art.has_scraps = true
    :sewn => @art.outlines.append(shape.outlines)
    :unseen => {}
  }
}

fn Walk.shape_of(edit self, tag: Tag, context: Context) -> Shape {
  figure = figure_of(tag, context.room)
  @spend(figure.outlines.sum(outline => outline.size))
  hair = @judge.shown.size.length() * rounding
  Shape {
    outlines: placed(figure.outlines, context.place).filter_map(it => without_pauses(it, hair)),
    slack: context.place.reach() * figure.bulge,
    is_rect: tag.name == "rect",
    may_be_moved: context.style.may_be_moved,
  }
}

fn Walk.spend(edit self, work: Int) {
  @work += work
  if @work > most_work { fail TooDetailed {} }
}

// A <switch> shows the first of its children that asks for nothing special.
fn can_show(tag: Tag) -> Bool {
  tag.name is not ("title" | "desc" | "metadata")
    and tag.get("requiredextensions") is none
    and tag.get("systemlanguage") is none
}
