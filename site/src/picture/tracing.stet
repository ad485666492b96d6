// Finds the lines in a picture, such as a photograph of a pencil drawing. It gives one line down
// the middle of each, where most tracers give one along each edge.
import ../geometry/outline { Outline, smoothed }
import ./bitmap { Bitmap, Skeleton }
import ./dashes { fates_of }
import ./faint { faint_cells }
import ./patch { Patch }
import ./picture { Cell, Picture, middle_of }
import ./shades { Shades, grain }

// Ink is this many hundredths as bright as what's round it, or darker.
const ink_brightness = 80

// In telling light lines from dark, a difference of more levels than this counts for no more. That
// lets pencil outweigh a table's edge, while a heavy line still outweighs ruling.
const plain_difference = 128

pub fn trace_picture(take picture: Picture) -> List<Outline> {
  if has_light_lines(picture.small) { picture.invert() }
  var bitmap = find_ink(picture.small)
  for cell in faint_cells(picture) { bitmap.ink(cell) }
  bitmap.fill_pinholes()
  Skeleton { patches: inked, spines } = bitmap.thin()

  lines = spines.map(spine => line_through(spine.cells))
  var patches = inked.map(cells => Patch { cells })
  for i, spine in spines { patches[spine.patch].lines.push(lines[i]) }
  fates = fates_of(patches, picture)

  var traced = List<Outline>()
  for i, spine in spines {
    if fates[spine.patch] is :kept { traced.push(lines[i]) }
  }

  for fate in fates {
    if fate is :redrawn(others) { traced.extend(others) }
  }

  traced
}

fn line_through(cells: [Cell]) -> Outline {
  var outline = cells.map(middle_of)
  for _ in 0..6 { outline = smoothed(outline) }
  outline
}

// How far round a pixel its surroundings go.
fn reach_in(shades: Shades) -> Int { max(shades.longer_side() / 16, 4) }

// A line differs from what's on both sides of it, which a shadow or a table's edge doesn't.
// It's looked for at three widths, since evenly spaced lines can hide from one.
fn has_light_lines(shades: Shades) -> Bool {
  Shades { width, height, levels } = shades
  reach = reach_in(shades)
  var lightness = 0
  for step in [reach, reach * 3 / 7, reach / 6] {
    for y in 0..height {
      lightness += lightness_along(levels, y * width, 1, width, step)
    }

    for x in 0..width { lightness += lightness_along(levels, x, width, height, step) }
  }

  lightness > 0
}

// Each light line that a row or a column crosses counts for, and each dark one against. Only its
// rise and fall are counted, so that the broad corner of a sheet can't outweigh a pencil line.
fn lightness_along(levels: [u8], start: Int, stride: Int, count: Int, step: Int) -> Int {
  var lightness = 0, last = 0
  for i in step..count - step {
    next = prominence(levels, start + i * stride, step * stride)
    lightness += (max(next, 0) - max(last, 0)).abs() - (min(next, 0) - min(last, 0)).abs()
    last = next
  }

  lightness
}

// It's above 0 for a pixel that's lighter than both of those that are `step` away, and below 0 for
// one that's darker. It's squared, so that lines count for much more than grain.
fn prominence(levels: [u8], at: Int, step: Int) -> Int {
  (before, after) = (levels[at - step], levels[at + step])
  excess = Int(levels[at]) - levels[at].clamp(min(before, after), max(before, after))
  difference = excess.clamp(-plain_difference, plain_difference)
  difference * difference.abs()
}

// Each pixel is compared with its surroundings, since a photograph is seldom lit evenly.
fn find_ink(shades: Shades) -> Bitmap {
  Shades { width, height, levels } = shades
  sums = running_sums(levels, width, height)
  reach = reach_in(shades)
  var bitmap = Bitmap(width, height)
  for y in 0..height {
    (top, bottom) = (max(y - reach, 0), min(y + reach + 1, height))
    for x in 0..width {
      (left, right) = (max(x - reach, 0), min(x + reach + 1, width))
      total = sums[bottom][right] - sums[bottom][left] - sums[top][right] + sums[top][left]
      count = (right - left) * (bottom - top)
      level = shades.at(x, y)
      if level * count * 100 < total * ink_brightness and (level + grain) * count < total {
        bitmap.ink((x, y))
      }
    }
  }

  bitmap
}

// The total of all that's above and to the left of each pixel's corner.
fn running_sums(levels: [u8], width: Int, height: Int) -> List<List<Int>> {
  var sums = List.filled(height + 1, List.filled(width + 1, 0))
  for y in 0..height {
    for x in 0..width {
      sums[y + 1][x + 1] = levels[y * width + x] + sums[y][x + 1] + sums[y + 1][x] - sums[y][x]
    }
  }

  sums
}
