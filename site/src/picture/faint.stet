// Finds the thin, faint lines that blend into the paper when a picture is shrunk for tracing. The
// small picture says how bright the paper is, and the full one says whether a line is on it. A spot
// is two pixels each way of the full one, which is as thin as a line gets.
import ./picture { Cell, Picture, Span }
import ./shades { Shades, grain }

// A spot on a line is this many hundredths as bright as its ground, or darker. That's more than a
// fifth, and less than the quarter that's left of a third when a line straddles the pixels.
const line_brightness = 78

// Grain is measured apart for each band of this many levels, since it varies with the light.
const band = 32

// The cells that have a line in them.
pub fn faint_cells(picture: Picture) -> List<Cell> {
  Picture { small, full } = picture
  grounds = grounds_of(small)
  depths = least_depths(picture, grounds)
  columns = List.filled_by(small.width, column => picture.across(column))
  var counts = List.filled(grounds.size, 0), cells = List<Cell>()
  for row in 0..small.height {
    down = picture.down(row)
    for column, across in columns {
      index = row * small.width + column
      ground = grounds[index]
      limit = min(4 * ground * line_brightness / 100, 4 * ground - depths[ground / band])
      counts[index] = spots_darker_than(limit, full, across, down)
      if counts[index] > 0 { cells.push((column, row)) }
    }
  }

  // A line runs on into the next cells, and a speck doesn't.
  least = 2 * full.longer_side() / small.longer_side()
  cells.filter(cell => total_round(counts, cell, small.width) >= least)
}

fn spots_darker_than(limit: Int, full: Shades, across: Span, down: Span) -> Int {
  var count = 0
  for y in max(down.start, 1)..min(down.end, full.height - 1) {
    for x in max(across.start, 1)..min(across.end, full.width - 1) {
      if 4 * full.at(x, y) >= limit { continue }
      if min(spot_at(full, x, y), spot_at(full, x - 1, y - 1)) < limit { count += 1 }
    }
  }

  count
}

// The total of a spot's four levels.
fn spot_at(full: Shades, x: Int, y: Int) -> Int {
  full.at(x, y) + full.at(x + 1, y) + full.at(x, y + 1) + full.at(x + 1, y + 1)
}

// The brightest that it is on both sides of each cell, whichever way a line might run. Unlike an
// average, that isn't dimmed by other lines nearby.
fn grounds_of(small: Shades) -> List<Int> {
  var grounds = List<Int>()
  for y in 0..small.height {
    for x in 0..small.width {
      var ground = 0
      for step in [2, 4, 8, 16] {
        dx = min(step, min(x, small.width - 1 - x))
        dy = min(step, min(y, small.height - 1 - y))
        ground = max(ground, min(small.at(x - dx, y), small.at(x + dx, y)))
        ground = max(ground, min(small.at(x, y - dy), small.at(x, y + dy)))
        ground = max(ground, min(small.at(x - dx, y - dy), small.at(x + dx, y + dy)))
        ground = max(ground, min(small.at(x - dx, y + dy), small.at(x + dx, y - dy)))
      }

      grounds.push(ground)
    }
  }

  grounds
}

// How much darker than its ground a spot has to be, in each band, not to be grain. Shrinking hasn't
// smoothed it here, so it's five times the usual difference between one spot and the next.
fn least_depths(picture: Picture, grounds: [Int]) -> List<Int> {
  Picture { small, full } = picture
  var differences = List.filled(256 / band, List<Int>())
  for index in 0..grounds.size by 7 {
    (x, y) = (picture.across(index % small.width).start, picture.down(index / small.width).start)
    if x + 3 < full.width and y + 1 < full.height {
      differences[grounds[index] / band].push((spot_at(full, x, y) - spot_at(full, x + 2, y)).abs())
    }
  }

  differences.map(all => max(4 * grain, 5 * (all.sorted().get(all.size / 2) else 0)))
}

fn total_round(counts: [Int], cell: Cell, width: Int) -> Int {
  index = cell.1 * width + cell.0
  var total = 0
  for middle in [index - width, index, index + width] {
    for at in max(middle - 1, 0)..min(middle + 2, counts.size) { total += counts[at] }
  }

  total
}
