// A picture at the two sizes that tracing needs. Lines are traced in the small one, whose pixels
// are called cells. The full one is up to four times the size, and shows what's too fine for that.
//
// Every place in this folder is measured from the picture's top left corner, so the middle of the
// first cell is at (0.5, 0.5).
import vectors { vec2 }
import ../geometry/vector { Vector }
import ./shades { Shades }

pub data Picture { small: Shades, full: Shades }

// A column and a row of the small picture.
pub type Cell = (Int, Int)

// Some of the full picture's columns or rows, up to but not including `end`.
pub data Span { start: Int, end: Int }

// The pixels that a cell covers, across and down.
pub fn Picture.across(self, column: Int) -> Span { span_of(column, @small.width, @full.width) }
pub fn Picture.down(self, row: Int) -> Span { span_of(row, @small.height, @full.height) }

fn span_of(cell: Int, cells: Int, pixels: Int) -> Span {
  Span { start: cell * pixels / cells, end: (cell + 1) * pixels / cells }
}

// How many of the full picture's pixels there are to a cell, across and down.
pub fn Picture.zoom(self) -> Vector {
  vec2(F64(@full.width) / F64(@small.width), F64(@full.height) / F64(@small.height))
}

pub fn Picture.invert(edit self) {
  @small.invert()
  @full.invert()
}

pub fn middle_of(pixel: (Int, Int)) -> Vector { vec2(F64(pixel.0), F64(pixel.1)) + 0.5 }
