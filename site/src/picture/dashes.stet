// Tells the dashes of a dashed line from dust. They're three or more long patches that follow each
// other end to end, with gaps no longer than the patches.
import ../clean/grid { Grid }
import ../geometry/outline { Outline }
import ../geometry/segment { Segment }
import ../geometry/vector { Vector, nearest_point }
import ./patch { End, Patch }
import ./picture { Picture }

// A long patch is at least this share of the picture's longer side, and this many times its width.
const least_share = 1.0 / 200.0
const least_slimness = 1.5

// A patch's length can be out by this much of a cell, and this much of a pixel of the full picture.
const cell_error = 0.15
const pixel_error = 0.3

// A Grid is made for the sheet, which has about this many units to a cell.
const units_to_a_cell = 100.0

// The ends of the long patches, with the patch that each belongs to. The grid has their places.
data Ends { all: List<End> = [], owners: List<Size> = [], grid: Grid }

// One of a patch's ends, and another patch that follows on from it.
data Link { end: Size, other: Size }

// What becomes of a patch's lines. A short dash is redrawn from end to end, and a blot as spokes.
pub type Fate = kept | dust | redrawn(List<Outline>)

pub fn fates_of(patches: [Patch], picture: Picture) -> List<Fate> {
  side = F64(picture.small.longer_side())
  slack = cell_error + pixel_error * side / F64(picture.full.longer_side())
  bars = patches.map(patch => patch.as_bar(picture))
  var ends = Ends { grid: Grid([]) }
  for number, patch in patches {
    for end in bars[number]?.ends() else patch.loose_ends(stub: side / 16.0) {
      is_long = end.length + slack >= max(side * least_share, end.width * least_slimness)
      if is_long { ends.add(end, number) }
    }
  }

  links = ends.links(patches.size, 2.5 * slack)
  is_between = links.map(is_between_two)
  is_dash =
    List.filled_by(patches.size, i => is_between[i] or links[i].any(it => is_between[it.other]))
  List.filled_by(patches.size, i => {
    if is_dash[i] {
      bar = bars[i] else return Fate.kept
      return Fate.redrawn([bar.ends().map(end => end.place)])
    }

    if patches[i].is_speck() { ends.fate_of_speck(patches[i], is_dash) } else { Fate.kept }
  })
}

fn is_between_two(links: [Link]) -> Bool {
  links.any(link => link.end != links[0].end) and links.any(link => link.other != links[0].other)
}

fn Ends.add(edit self, end: End, owner: Size) {
  place = nearest_point(end.place * units_to_a_cell)
  @grid.add(Segment { from: place, to: place })
  @all.push(end)
  @owners.push(owner)
}

fn Ends.within(self, reach: F64, place: Vector) -> List<Size> {
  @grid.near(
    nearest_point(place * units_to_a_cell),
    (reach * units_to_a_cell).ceil().to_int_clamped(),
  ).filter(number => (@all[number].place - place).length() <= reach)
}

// Each patch's links. A gap can be no longer than the shorter patch, so that one looks for the
// other.
fn Ends.links(self, patch_count: Size, slack: F64) -> List<List<Link>> {
  var links = List.filled(patch_count, List<Link>())
  for a, end in @all {
    for b in @within(end.length + slack, end.place) {
      if @owners[a] != @owners[b] and @all[b].length >= end.length and faces(end, @all[b]) {
        links[@owners[a]].push(Link { end: a, other: @owners[b] })
        links[@owners[b]].push(Link { end: b, other: @owners[a] })
      }
    }
  }

  links
}

// A line may turn a square corner in a gap, but patches that lie side by side don't face each
// other.
fn faces(a: End, b: End) -> Bool {
  (gap, onward) = (b.place - a.place, (a.heading - b.heading).normalize_or_zero())
  are_opposed(a, b) and gap.cross(onward).abs() <= gap.dot(onward) + min(a.width, b.width)
}

fn are_opposed(a: End, b: End) -> Bool { a.heading.dot(b.heading) <= 0.25 }

// Dashes that cross or turn can run together into a blot that looks like a speck. It's known by the
// dashes that point at it from different sides, and is drawn as a spoke toward each. Any other
// speck is dust.
fn Ends.fate_of_speck(self, speck: Patch, is_dash: [Bool]) -> Fate {
  (center, radius) = speck.circle_round()
  pointing = @within(3.0 * radius + 1.0, center)
    .filter(number => is_dash[@owners[number]])
    .map(number => @all[number])
    .filter(end => {
      step = center - end.place
      step.dot(end.heading) > 0.0 and step.cross(end.heading).abs() <= radius / 2.0
    })

  if not pointing.any(end => are_opposed(end, pointing[0])) { return :dust }
  :redrawn(pointing.map(end => [
    center,
    center + (end.place - center).normalize_or_zero() * radius,
  ]))
}
