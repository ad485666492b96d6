// Finds the lines in a picture, such as a photograph of a pencil drawing. It gives one line down
// the middle of each, where most tracers give one along each edge.
import vectors { vec2 }
import ../clean/weave { chains }
import ../geometry/outline { Outline, moved, smoothed }
import ../geometry/point { Point }
import ../geometry/segment { Segment }
import ../geometry/stroke { Stroke }
import ../geometry/vector
import ./dashes { redrawn }
import ./faint { faint_cells }
import ./patch { Patch }
import ./picture { Picture }
import ./shades { Shades, grain }

// Ink is this many hundredths as bright as what's round it, or darker.
const ink_brightness = 80

// In telling light lines from dark, a difference of more levels than this counts for no more. That
// lets pencil outweigh a table's edge, while a heavy line still outweighs ruling.
const plain_difference = 128

// Whether each pixel is ink, in rows. The pixels round the edge never are.
type Bitmap { width: Int, height: Int, is_ink: List<Bool> }

pub fn trace_picture(take picture: Picture) -> List<Outline> {
  if has_light_lines(picture.small) { picture.invert() }
  var bitmap = find_ink(picture.small)
  for (x, y) in faint_cells(picture) { bitmap.ink(x, y) }
  bitmap.fill_pinholes()
  var (patches, patch_at) = bitmap.patches()
  bitmap.thin()
  lines = chains(bitmap.links())
    .map(line => (patch_at[line.start().y * bitmap.width + line.start().x], outline_of(line)))

  // The bitmap counts from the middle of a pixel in its border, and a patch from the picture's
  // corner.
  for (patch, line) in lines { patches[patch].lines.push(line.map(point => point - 0.5)) }
  others = redrawn(patches, picture)
  lines.filter(((patch, _)) => others[patch] is none).map(((_, line)) => copy line)
    + moved(others.flat_map(it => it else []), vec2(0.5, 0.5))
}

fn outline_of(line: Stroke) -> Outline {
  var outline = line.points.map(vector.of)
  for _ in 0..6 { outline = smoothed(outline) }
  outline
}

// How far round a pixel its surroundings go.
fn reach_in(shades: Shades) -> Int { max(shades.longer_side() / 16, 4) }

// A line differs from what's on both sides of it, which a shadow or a table's edge doesn't.
// It's looked for at three widths, since evenly spaced lines can hide from one.
fn has_light_lines(shades: Shades) -> Bool {
  Shades { width, height, levels } = shades
  reach = reach_in(shades)
  var lightness = 0
  for step in [reach, reach * 3 / 7, reach / 6] {
    for y in 0..height {
      lightness += lightness_along(levels, y * width, 1, width, step)
    }

    for x in 0..width { lightness += lightness_along(levels, x, width, height, step) }
  }

  lightness > 0
}

// Each light line that a row or a column crosses counts for, and each dark one against. Only its
// rise and fall are counted, so that the broad corner of a sheet can't outweigh a pencil line.
fn lightness_along(levels: [u8], start: Int, stride: Int, count: Int, step: Int) -> Int {
  var lightness = 0, last = 0
  for i in step..count - step {
    next = prominence(levels, start + i * stride, step * stride)
    lightness += (max(next, 0) - max(last, 0)).abs() - (min(next, 0) - min(last, 0)).abs()
    last = next
  }

  lightness
}

// It's above 0 for a pixel that's lighter than both of those that are `step` away, and below 0 for
// one that's darker. It's squared, so that lines count for much more than grain.
fn prominence(levels: [u8], at: Int, step: Int) -> Int {
  (before, after) = (levels[at - step], levels[at + step])
  excess = Int(levels[at]) - levels[at].clamp(min(before, after), max(before, after))
  difference = excess.clamp(-plain_difference, plain_difference)
  difference * difference.abs()
}

// Each pixel is compared with its surroundings, since a photograph is seldom lit evenly.
fn find_ink(shades: Shades) -> Bitmap {
  Shades { width, height, levels } = shades
  sums = running_sums(levels, width, height)
  reach = reach_in(shades)
  var bitmap = Bitmap(width, height)
  for y in 0..height {
    (top, bottom) = (max(y - reach, 0), min(y + reach + 1, height))
    for x in 0..width {
      (left, right) = (max(x - reach, 0), min(x + reach + 1, width))
      total = sums[bottom][right] - sums[bottom][left] - sums[top][right] + sums[top][left]
      count = (right - left) * (bottom - top)
      level = shades.at(x, y)
      if level * count * 100 < total * ink_brightness and (level + grain) * count < total {
        bitmap.ink(x, y)
      }
    }
  }

  bitmap
}

// The total of all that's above and to the left of each pixel's corner.
fn running_sums(levels: [u8], width: Int, height: Int) -> List<List<Int>> {
  var sums = List.filled(height + 1, List.filled(width + 1, 0))
  for y in 0..height {
    for x in 0..width {
      sums[y + 1][x + 1] = levels[y * width + x] + sums[y][x + 1] + sums[y + 1][x] - sums[y][x]
    }
  }

  sums
}

// It has room for a picture of this size, and a border.
fn Bitmap.new(width: Int, height: Int) -> Bitmap {
  Bitmap {
    width: width + 2,
    height: height + 2,
    is_ink: List.filled((width + 2) * (height + 2), false),
  }
}

fn Bitmap.ink(edit self, x: Int, y: Int) { @is_ink[(y + 1) * @width + x + 1] = true }

fn Bitmap.inked(self) -> List<Int> {
  var pixels = List<Int>()
  for pixel, is_ink in @is_ink {
    if is_ink { pixels.push(pixel) }
  }

  pixels
}

// The two kinds of ink can close round a pixel at a line's edge, which would be traced as a loop.
fn Bitmap.fill_pinholes(edit self) {
  for pixel in @width..@is_ink.size - @width {
    if @is_ink[pixel - 1]
        and @is_ink[pixel + 1]
        and @is_ink[pixel - @width]
        and @is_ink[pixel + @width] {
      @is_ink[pixel] = true
    }
  }
}

// The separate patches of ink, and which of them each pixel is in, or -1.
fn Bitmap.patches(self) -> (List<Patch>, List<Int>) {
  var patches = List<Patch>(), patch_at = List.filled(@is_ink.size, -1)
  for first in @inked() {
    if patch_at[first] >= 0 { continue }
    var waiting: List<Int> = [first], cells = List<(Int, Int)>()
    patch_at[first] = patches.size
    while waiting.pop() is some(pixel) {
      cells.push((pixel % @width - 1, pixel / @width - 1))
      for middle in [pixel - @width, pixel, pixel + @width] {
        for next in middle - 1..=middle + 1 {
          if not @is_ink[next] or patch_at[next] >= 0 { continue }
          patch_at[next] = patches.size
          waiting.push(next)
        }
      }
    }

    patches.push(Patch { cells })
  }

  (patches, patch_at)
}

// Peels ink away from each side in turn until the lines are one pixel wide, by Guo and Hall's
// method.
fn Bitmap.thin(edit self) {
  var left = @inked()
  loop {
    before = left.size
    for side in [1, -1] {
      for pixel in left.filter(it => @can_peel(it, side)) { @is_ink[pixel] = false }
      left.retain(pixel => @is_ink[pixel])
    }

    if left.size == before { return }
  }
}

// A pixel can go if that neither breaks a line nor shortens one. With a `side` of -1, the picture
// is looked at upside down.
fn Bitmap.can_peel(self, pixel: Int, side: Int) -> Bool {
  row = @width
  ring =
    [-row, 1 - row, 1, row + 1, row, row - 1, -1, -row - 1].map(it => @is_ink[pixel + it * side])
  var branches = 0, pairs_after = 0, pairs_before = 0
  for i in 0..8 by 2 {
    if not ring[i] and (ring[i + 1] or ring[(i + 2) % 8]) { branches += 1 }
    if ring[i] or ring[i + 1] { pairs_after += 1 }
    if ring[i] or ring[(i + 7) % 8] { pairs_before += 1 }
  }

  is_sheltered = (ring[4] or ring[5] or not ring[7]) and ring[6]
  branches == 1 and 2 <= min(pairs_after, pairs_before) <= 3 and not is_sheltered
}

// Joins each pixel to its neighbors. A diagonal is left out if there's a way round by a corner.
fn Bitmap.links(self) -> List<Segment> {
  var links = List<Segment>()
  for pixel in @inked() {
    below = pixel + @width
    for next in [pixel + 1, below] {
      if @is_ink[next] { links.push(@link(pixel, next)) }
    }

    for across in [-1, 1] {
      if @is_ink[below + across] and not @is_ink[below] and not @is_ink[pixel + across] {
        links.push(@link(pixel, below + across))
      }
    }
  }

  links
}

fn Bitmap.link(self, from: Int, to: Int) -> Segment {
  Segment {
    from: Point { x: from % @width, y: from / @width },
    to: Point { x: to % @width, y: to / @width },
  }
}
