// Which of a picture's cells are ink, and the lines that are left when that ink is thinned.
import ../clean/weave { chains }
import ../geometry/point { Point }
import ../geometry/segment { Segment }
import ./picture { Cell }

// The pixels are in rows. They're the cells and a blank border, so that every cell has eight
// neighbors. Other files only give and get cells.
pub type Bitmap { width: Int, is_ink: List<Bool> }

// The cells of each separate patch of ink, and the lines down their middles.
pub data Skeleton { patches: List<List<Cell>>, spines: List<Spine> }

// A line that's one cell wide, and the number of the patch that it's in.
pub data Spine { patch: Size, cells: List<Cell> }

pub fn Bitmap.new(columns: Int, rows: Int) -> Bitmap {
  Bitmap { width: columns + 2, is_ink: List.filled((columns + 2) * (rows + 2), false) }
}

fn Bitmap.pixel_of(self, cell: Cell) -> Int { (cell.1 + 1) * @width + cell.0 + 1 }
fn Bitmap.cell_of(self, pixel: Int) -> Cell { (pixel % @width - 1, pixel / @width - 1) }

pub fn Bitmap.ink(edit self, cell: Cell) { @is_ink[@pixel_of(cell)] = true }

fn Bitmap.inked(self) -> List<Int> {
  var pixels = List<Int>()
  for pixel, is_ink in @is_ink {
    if is_ink { pixels.push(pixel) }
  }

  pixels
}

// The two kinds of ink can close round a pixel at a line's edge, which would be traced as a loop.
pub fn Bitmap.fill_pinholes(edit self) {
  for pixel in @width..@is_ink.size - @width {
    if @is_ink[pixel - 1]
        and @is_ink[pixel + 1]
        and @is_ink[pixel - @width]
        and @is_ink[pixel + @width] {
      @is_ink[pixel] = true
    }
  }
}

pub fn Bitmap.thin(take self) -> Skeleton {
  (patches, patch_at) = @patches()
  @peel()
  spines = chains(@links()).map(chain => {
    cells: List<Cell> = chain.points.map(point => (point.x, point.y))
    Spine { patch: patch_at[@pixel_of(cells[0])], cells }
  })

  Skeleton { patches, spines }
}

// The separate patches of ink, and which of them each pixel is in, or -1.
fn Bitmap.patches(self) -> (List<List<Cell>>, List<Int>) {
  var patches = List<List<Cell>>(), patch_at = List.filled(@is_ink.size, -1)
  for first in @inked() {
    if patch_at[first] >= 0 { continue }
    var waiting: List<Int> = [first], cells = List<Cell>()
    patch_at[first] = patches.size
    while waiting.pop() is some(pixel) {
      cells.push(@cell_of(pixel))
      for middle in [pixel - @width, pixel, pixel + @width] {
        for next in middle - 1..=middle + 1 {
          if not @is_ink[next] or patch_at[next] >= 0 { continue }
          patch_at[next] = patches.size
          waiting.push(next)
        }
      }
    }

    patches.push(cells)
  }

  (patches, patch_at)
}

// Peels ink away from each side in turn until the lines are one pixel wide, by Guo and Hall's
// method.
fn Bitmap.peel(edit self) {
  var left = @inked()
  loop {
    before = left.size
    for side in [1, -1] {
      for pixel in left.filter(it => @can_peel(it, side)) { @is_ink[pixel] = false }
      left.retain(pixel => @is_ink[pixel])
    }

    if left.size == before { return }
  }
}

// A pixel can go if that neither breaks a line nor shortens one. With a `side` of -1, the picture
// is looked at upside down.
fn Bitmap.can_peel(self, pixel: Int, side: Int) -> Bool {
  row = @width
  ring =
    [-row, 1 - row, 1, row + 1, row, row - 1, -1, -row - 1].map(it => @is_ink[pixel + it * side])
  var branches = 0, pairs_after = 0, pairs_before = 0
  for i in 0..8 by 2 {
    if not ring[i] and (ring[i + 1] or ring[(i + 2) % 8]) { branches += 1 }
    if ring[i] or ring[i + 1] { pairs_after += 1 }
    if ring[i] or ring[(i + 7) % 8] { pairs_before += 1 }
  }

  is_sheltered = (ring[4] or ring[5] or not ring[7]) and ring[6]
  branches == 1 and 2 <= min(pairs_after, pairs_before) <= 3 and not is_sheltered
}

// Joins each cell to its neighbors. A diagonal is left out if there's a way round by a corner.
fn Bitmap.links(self) -> List<Segment> {
  var links = List<Segment>()
  for pixel in @inked() {
    below = pixel + @width
    for next in [pixel + 1, below] {
      if @is_ink[next] { links.push(@link(pixel, next)) }
    }

    for across in [-1, 1] {
      if @is_ink[below + across] and not @is_ink[below] and not @is_ink[pixel + across] {
        links.push(@link(pixel, below + across))
      }
    }
  }

  links
}

fn Bitmap.link(self, from: Int, to: Int) -> Segment {
  (start, end) = (@cell_of(from), @cell_of(to))
  Segment { from: Point { x: start.0, y: start.1 }, to: Point { x: end.0, y: end.1 } }
}
