// Decides whether each of an SVG's shapes is sewn.
import ../geometry/outline { Outline }
import ../geometry/vector { Vector }
import ./page { meets_page }
import ./paint { Servers, most_seen }
import ./style { Style }
import ./viewport { Frame }

// What's known of the whole file. A background would fill `shown`, and there's no `page` if the
// file doesn't say how large it is.
pub data Judge { shown: Frame, page: Frame?, servers: Servers, has_unread_paint: Bool }

pub type Look =
  // It has a stroke that can be seen, or a rule that isn't read might give it one.
  | stroked
  // It has a fill, and was never given a stroke.
  | filled
  // It has a fill, and a stroke that's clear or has no width.
  | filled_with_clear_stroke

// It's a guess if all of the paint that might be seen would have to be calculated.
pub data Painting { look: Look, is_guess: Bool }

// The outlines are in the page's units, and each has some length. The true curves are within
// `slack` of them, across and down.
pub data Shape { outlines: List<Outline>, slack: Vector, is_rect: Bool, may_be_moved: Bool }

pub type Verdict = sewn | unseen | backdrop | off_page

// It's none for a shape that has no paint, which then needn't be outlined.
pub fn Judge.painting_of(self, style: Style) -> Painting? {
  (fill, stroke) = (style.fill_sight(@servers), style.stroke_sight(@servers))
  may_be_stroked = stroke is not :clear or @has_unread_paint
  if not may_be_stroked and fill is :clear { return none }
  look: Look = if may_be_stroked {
    :stroked
  } else if style.has_stroke() {
    :filled_with_clear_stroke
  } else {
    :filled
  }

  Painting { look, is_guess: most_seen([fill, stroke]) is :unknown }
}

pub fn Judge.verdict(self, shape: Shape, look: Look) -> Verdict {
  match look {
    _ if shape.outlines.is_empty() => :unseen
    // Straight lines have no inside to fill, so a stroke that's been made clear hides them.
    :filled_with_clear_stroke if shape.outlines.all(it => it.size == 2) => :unseen
    // Many programs put a rectangle with no outline behind a drawing, to color the page.
    :filled | :filled_with_clear_stroke if @fills_page(shape) => :backdrop
    _ if @is_off_page(shape) => :off_page
    else => :sewn
  }
}

fn Judge.is_off_page(self, shape: Shape) -> Bool {
  not shape.may_be_moved
    and @page is some(page)
    and not shape.outlines.any(outline => meets_page(outline, page, shape.slack))
}

// A <rect> may have round corners, but any other shape has to fill the page.
fn Judge.fills_page(self, shape: Shape) -> Bool {
  [outline] = shape.outlines else return false
  var low = outline[0], high = outline[0], area = 0.0
  for i in 1..outline.size {
    (low, high) = (low.min(outline[i]), high.max(outline[i]))
    area += (outline[i - 1] - outline[0]).cross(outline[i] - outline[0]) / 2.0
  }

  off = (low - @shown.corner).length() + (high - @shown.corner - @shown.size).length()
  is_filled = shape.is_rect or area.abs() >= 0.999 * (high.x - low.x) * (high.y - low.y)
  is_filled and off < @shown.size.length() / 50.0
}
