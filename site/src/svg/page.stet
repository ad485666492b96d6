// An SVG file's page, outside which a viewer shows nothing.
import html { Tag }
import vectors { vec2 }
import ../geometry/clipping { clipped }
import ../geometry/outline { Outline }
import ../geometry/vector { Vector }
import ./viewport { Frame, fitting, pair, view_of }

// A shape that misses the page by this share of the page's size has only been rounded off it.
const rounding = 0.000001

// It's the viewBox, with any margins that a fixed width and height show beside it, in the units of
// the file's contents. A percentage is no fixed size, so here it comes to 0.
pub fn page_of(root: Tag) -> Frame? {
  paper = Frame { corner: Vector.zero(), size: pair(root, "width", "height", Vector.zero()) }
  shown = view_of(root, paper.size)
  if shown.is_empty() { return none }
  if paper.is_empty() { return shown }
  fit = fitting(root, paper)
  scale = vec2(fit.across.x, fit.down.y)
  Frame { corner: shown.corner.min(-fit.origin / scale), size: shown.size.max(paper.size / scale) }
}

// Whether the outline comes within `slack` of the page, across and down.
pub fn meets_page(outline: Outline, page: Frame, slack: Vector) -> Bool {
  margin = slack + page.size * rounding
  (corner, size) = (page.corner - margin, page.size + margin * 2.0)
  for i in 1..outline.size {
    if clipped(outline[i - 1] - corner, outline[i] - corner, size) is not none { return true }
  }

  false
}
