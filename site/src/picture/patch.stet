// Measures a patch, which is ink in a picture that touches no other ink. Lengths and places are in
// cells.
import ../geometry/outline { Outline, turn_of }
import ../geometry/vector { Vector }
import ./picture { Cell, Picture, middle_of }
import ./shades { Shades }

const speck_length = 8.0

// A solid patch is taken to be straight if it's no longer than a speck and this many of its widths.
const bar_widths = 4.0

// Its `lines` are what thinning leaves of it.
pub data Patch { cells: List<Cell>, lines: List<Outline> = [] }

// Where a line stops, and the way that it was going. `length` and `width` are the line's.
pub data End { place: Vector, heading: Vector, length: F64, width: F64 }

pub data Bar { center: Vector, along: Vector, length: F64, width: F64 }

pub fn Bar.ends(self) -> List<End> {
  [-@along, @along].map(heading => End {
    place: @center + heading * (@length / 2.0),
    heading,
    length: @length,
    width: @width,
  })
}

fn Patch.roughly(self) -> Bar { bar_like(@cells.map(cell => (middle_of(cell), 1.0))) }

// Whether it's short, or thins to something that is.
pub fn Patch.is_speck(self) -> Bool {
  F64(@lines.sum(line => line.size - 1)) < speck_length or @roughly().length < speck_length
}

// Thinning leaves too little of a short, straight patch to show its size or its direction, so one
// is measured in the full picture. It's none for any other patch.
pub fn Patch.as_bar(self, picture: Picture) -> Bar? {
  rough = @roughly()
  is_solid = F64(@cells.size) >= 0.8 * rough.length * rough.width
  if rough.length > speck_length + if is_solid { bar_widths * rough.width } else { 0.0 } {
    return none
  }

  Picture { small, full } = picture
  pixels = @cells.flat_map(cell => pixels_in(cell, picture))
  ink = try pixels.map(((x, y)) => full.at(x, y)).min()
  paper = try @cells.map(cell => brightest_round(cell, small)).max()
  if ink >= paper { return none }
  zoom = picture.zoom()
  Bar { center, along, .. } =
    bar_like(pixels.map(((x, y)) => (middle_of((x, y)) / zoom, F64(max(paper - full.at(x, y), 0)))))

  // A side is halfway from ink to paper. It's sought from outside, since pencil has pale spots.
  across = along.perpendicular()
  sides = [along, -along, across, -across].map(way => {
    outside = (@cells.map(cell => (middle_of(cell) - center).dot(way)).max() else 0.0) + 1.0
    last_within(
      outside,
      reach => 2.0 * level_at(full, (center + way * reach).times(zoom)) <= F64(ink + paper),
    )
  })

  (ahead, behind) = (sides[0], sides[1])
  Bar {
    center: center + along * ((ahead - behind) / 2.0),
    along,
    length: ahead + behind,
    width: sides[2] + sides[3],
  }
}

// The loose ends of a patch that's long, bent or branched. Thinning has worn half of its width off
// each. A branch may be the stub of a dash that crosses it, so it counts as up to `stub` longer.
pub fn Patch.loose_ends(self, stub: F64) -> List<End> {
  total = @lines.sum(length_of)
  width = F64(@cells.size) / max(total, 1.0)

  // A square end may thin to a fork, whose prongs point at its corners.
  lines = @lines.filter(line => length_of(line) > width)
  var counts = Map<Cell, Int>(), ends = List<End>()
  for line in lines {
    for tip in [line[0], line[line.size - 1]] { counts.get_or_insert(cell_of(tip), 0) += 1 }
  }

  for line in lines + lines.map(it => it.reversed()) {
    if counts.get(cell_of(line[0])) != 1 { continue }
    heading = (line[0] - line[min(5, line.size - 1)]).normalize_or_zero()
    length = min(length_of(line) + stub, total) + width + 1.0
    ends.push(End { place: line[0] + heading * (width / 2.0 + 0.5), heading, length, width })
  }

  ends
}

// Its center, and how far it reaches from there.
pub fn Patch.circle_round(self) -> (Vector, F64) {
  center = @roughly().center
  (center, (@cells.map(cell => (middle_of(cell) - center).length()).max() else 0.0) + 0.5)
}

fn length_of(line: Outline) -> F64 {
  List.filled_by(line.size - 1, i => (line[i + 1] - line[i]).length()).sum()
}

fn cell_of(place: Vector) -> (Int, Int) {
  (place.x.floor().to_int_clamped(), place.y.floor().to_int_clamped())
}

// The furthest reach that's within the ink, up to `most`. It's closed in on by ever smaller steps.
fn last_within(most: F64, is_within: fn(F64) -> Bool) -> F64 {
  var reach = most, step = 0.2
  while reach > 0.0 and not is_within(reach) { reach -= step }
  for _ in 0..6 {
    step /= 2.0
    if is_within(reach + step) { reach += step }
  }

  max(reach, 0.0)
}

// The bar that's spread as widely, each way, as some pixels. Each is its middle and its weight.
fn bar_like(pixels: [(Vector, F64)]) -> Bar {
  var total = 0.0, sum: Vector = Vector.zero()
  for (place, weight) in pixels { (total, sum) = (total + weight, sum + place * weight) }
  center = sum / total
  offsets = pixels.map(((place, weight)) => (place - center) * (weight / total).sqrt())
  slant = offsets.sum(it => 2.0 * it.x * it.y).atan2(offsets.sum(it => it.x * it.x - it.y * it.y))
  along = turn_of(slant / 2.0)
  Bar {
    center,
    along,
    length: spread(offsets, along),
    width: spread(offsets, along.perpendicular()),
  }
}

// A row of n pixels has a variance of (n² - 1) / 12.
fn spread(offsets: [Vector], way: Vector) -> F64 {
  (12.0 * offsets.sum(it => it.dot(way) * it.dot(way)) + 1.0).sqrt()
}

fn pixels_in(cell: Cell, picture: Picture) -> List<(Int, Int)> {
  (across, down) = (picture.across(cell.0), picture.down(cell.1))
  var pixels = List<(Int, Int)>()
  for y in down.start..down.end {
    for x in across.start..across.end { pixels.push((x, y)) }
  }

  pixels
}

// It looks two cells out, since the next one may be partly inked.
fn brightest_round(cell: Cell, small: Shades) -> Int {
  var brightest = 0
  for y in cell.1 - 2..=cell.1 + 2 {
    for x in cell.0 - 2..=cell.0 + 2 { brightest = max(brightest, nearest_level(small, x, y)) }
  }

  brightest
}

// It's blended from the four pixels round the place.
fn level_at(shades: Shades, place: Vector) -> F64 {
  (x, y) = cell_of(place - 0.5)
  share = place - middle_of((x, y))
  above = blend(F64(nearest_level(shades, x, y)), F64(nearest_level(shades, x + 1, y)), share.x)
  below =
    blend(F64(nearest_level(shades, x, y + 1)), F64(nearest_level(shades, x + 1, y + 1)), share.x)
  blend(above, below, share.y)
}

fn blend(a: F64, b: F64, share: F64) -> F64 { a * (1.0 - share) + b * share }

// Past its border, a picture is taken to go on as it was.
fn nearest_level(shades: Shades, x: Int, y: Int) -> Int {
  shades.at(x.clamp(0, shades.width - 1), y.clamp(0, shades.height - 1))
}
