// Lays out the sheets that the tracing pattern is printed on.
import ../geometry/bounds { Bounds }
import ../geometry/point { inch }
import ./ink { Blot }

// With its overlap and a heading, a tile fits on both Letter and A4 paper.
pub const tile_width = 7 * inch
pub const tile_height = 9 * inch
pub const overlap = inch / 8

pub const most_sheets = 60

// This leaves room round the design for its signs.
const margin = inch / 2

// A grid of tiles, with the design in the middle.
pub data Tiling { left: Int, top: Int, columns: Int, rows: Int }

// It's named as a spreadsheet's cell is, by a letter for its column and a number for its row.
pub data Tile { key name: Text, left: Int, top: Int }

pub fn Tiling.new(design: Bounds) -> Tiling {
  // The tiles reach past the design on every side.
  claim result.left < design.left and design.right < result.left + result.columns * tile_width
  claim result.top < design.top and design.bottom < result.top + result.rows * tile_height

  columns = (design.width() + 2 * margin).ceil_div(tile_width)
  rows = (design.height() + 2 * margin).ceil_div(tile_height)
  Tiling {
    left: (design.left + design.right - columns * tile_width) / 2,
    top: (design.top + design.bottom - rows * tile_height) / 2,
    columns,
    rows,
  }
}

pub fn Tiling.count(self) -> Int { @columns * @rows }

pub fn Tiling.tiles(self) -> List<Tile> {
  claim every row in 0..@rows {
    every column in 0..@columns {
      result.get(row * @columns + column) is some(tile)
        and (tile.left, tile.top) == (@left + column * tile_width, @top + row * tile_height)
    }
  }

  List.filled_by(@count(), i => {
    (column, row) = (i % @columns, i / @columns)
    letter = Char(u8(column % 26) + 'A')
    Tile {
      name: "{"{letter}".repeat(column / 26 + 1)}{row + 1}",
      left: @left + column * tile_width,
      top: @top + row * tile_height,
    }
  })
}

// Whether some sheet, with its overlap, shows all of a blot.
pub spec fn is_whole(blot: Blot, tiling: Tiling) -> Bool {
  is_shown(blot.left() - tiling.left, blot.right() - tiling.left, tile_width, tiling.columns)
    and is_shown(blot.top() - tiling.top, blot.bottom() - tiling.top, tile_height, tiling.rows)
}

spec fn is_shown(from: Int, to: Int, tile_size: Int, count: Int) -> Bool {
  any tile in 0..count { shows(tile, from, to, tile_size) }
}

spec fn shows(tile: Int, from: Int, to: Int, tile_size: Int) -> Bool {
  tile * tile_size - overlap <= from and to <= (tile + 1) * tile_size + overlap
}

pub fn Tiling.has_whole(self, blot: Blot) -> Bool {
  claim result == is_whole(blot, self)

  is_in_one(blot.left() - @left, blot.right() - @left, tile_width, @columns)
    and is_in_one(blot.top() - @top, blot.bottom() - @top, tile_height, @rows)
}

// Of the tiles in a line, the last to show `from` has the best chance of showing `to`.
fn is_in_one(from: Int, to: Int, tile_size: Int, count: Int) -> Bool {
  require tile_size > 0
  claim result == is_shown(from, to, tile_size, count)

  tile = min((from + overlap).floor_div(tile_size), count - 1)
  prove shows(tile, from, to, tile_size) == (to <= (tile + 1) * tile_size + overlap)
  tile >= 0 and to <= (tile + 1) * tile_size + overlap
}
