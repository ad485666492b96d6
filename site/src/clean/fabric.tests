// The claims count the passes over each cleaned stroke. They'd still hold if cleaning left two
// strokes on one line, so these tests count the rows of thread on the fabric.
import math { tau }
import random
import vectors { vec2 }
import ../geometry/outline { Outline, ellipse, turn_of }
import ../geometry/stroke { Stroke }
import ../geometry/vector { Vector }
import ../helpers/cleaning { cleaned, usual }
import ../helpers/lines { apart, furthest_stray, line }
import ../helpers/overlaps { longest_overlap, sewn_three_times }
import ../quilt { Layout }
import ../route/network { Network }
import ../rules/plan { Plan }
import ../settings { Settings }
import ../sheet/samples { Sample }
import ../sheet/sketch { centered_on_sheet, strokes_of }
import ../svg/svg { read_svg }
import ./weave { weave }

fn plan_for(strokes: [Stroke], settings: Settings = usual) -> Plan {
  layout = Layout(strokes, settings.area, settings.size)
  layout.plan(settings.allowance, settings.order, settings.stitch) else panic("it's a small design")
}

type Tiles = honeycomb | bricks | triangles

fn shapes_at(tiles: Tiles, column: Int, row: Int) -> List<Outline> {
  (x, y) = (F64(column), F64(row))
  match tiles {
    :honeycomb => {
      center = vec2(15.0 * x, 300.0.sqrt() * (y + F64(column % 2) / 2.0))
      [List.filled_by(6, i => center + turn_of(tau * F64(i) / 6.0) * 10.0)]
    }
    :bricks => [corners_of(vec2(20.0 * x + 10.0 * F64(row % 2), 10.0 * y), 20.0, 10.0)]
    :triangles => {
      square = corners_of(vec2(x, y) * 15.0, 15.0, 15.0)
      [[square[0], square[1], square[2]], [square[0], square[3], square[2]]]
    }
  }
}

fn corners_of(first: Vector, width: F64, height: F64) -> Outline {
  [first, first + vec2(width, 0.0), first + vec2(width, height), first + vec2(0.0, height)]
}

// Each tile is a polygon of its own, and is moved at random by up to `slip` each way.
fn pasted(tiles: Tiles, columns: Int, rows: Int, slip: F64, seed: Int) -> List<Stroke> {
  var dice = random.new(seed), svg = "<svg>"
  for i in 0..columns * rows {
    for shape in shapes_at(tiles, i % columns, i / columns) {
      moved = vec2(dice.float() * 2.0 - 1.0, dice.float() * 2.0 - 1.0) * slip
      points = shape.map(corner => "{corner.x + moved.x},{corner.y + moved.y}")
      svg.add("<polygon points='{points.join(" ")}'/>")
    }
  }

  strokes_of(centered_on_sheet(read_svg(svg + "</svg>").outlines))
}

test "the measures find a double, and pass over lines that only meet or cross" {
  (bar, twin) = (line([(0, 0), (90_000, 0)]), line([(60_000, 30), (30_000, 30)]))
  others = [line([(90_000, 0), (99_000, 0)]), line([(0, 0), (9000, 2000)])]
  expect longest_overlap([bar] + others, 600.0) == 0.0
  expect longest_overlap([bar, twin], 31.0).is_near(30_000.0, 1.0)
  expect longest_overlap([bar, twin], 29.0) == 0.0

  // The twin is 3 inches long, and is sewn at twice that.
  expect sewn_three_times(plan_for([bar, twin])) == 0.0
  expect sewn_three_times(plan_for([bar, twin, twin])).is_near(60_000.0, 1000.0)
}

test "a honeycomb of separate hexagons has each of its 211 sides once, and none gets three rows" {
  strokes = cleaned(pasted(:honeycomb, 10, 6, 0.03, each(0..5)))
  expect strokes.size == 211
  expect sewn_three_times(plan_for(strokes)) == 0.0
}

test "tiles of any shape and size share their sides" (tiles: Tiles) {
  for (columns, rows, slip) in [(4, 3, 0.1), (10, 6, 0.1), (20, 4, 0.03), (30, 3, 0.3)] {
    strokes = cleaned(pasted(tiles, columns, rows, slip, 1))
    exact = cleaned(pasted(tiles, columns, rows, 0.0, 1), doubling: 0)
    expect longest_overlap(strokes, 300.0) <= 600.0
    expect F64(strokes.sum(it => it.length()) * 100 / exact.sum(it => it.length()))
      .is_near(100.0, 3.0)
  }
}

test "a honeycomb that's further out of true gets no third row either" {
  expect sewn_three_times(plan_for(cleaned(pasted(:honeycomb, 10, 6, each(0.1, 0.3), 1)))) == 0.0
}

// Tiles that fit exactly, in any order and from any corner. Their short sides are from one and a
// half to six times the tolerance, so the only doubles are the sides that they share.
fn fitted(tiles: Tiles, doubling: Int, edit dice: random.Rng) -> List<Stroke> {
  scale = F64(doubling) * (1.5 + 4.5 * dice.float()) / 10.0
  var outlines = List<Outline>()
  for i in 0..12 {
    for shape in shapes_at(tiles, i % 4, i / 4) {
      first = dice.below(shape.size)
      outlines.push((shape[first..] + shape[..=first]).map(corner => (corner + 12.0) * scale))
    }
  }

  dice.shuffle(edit outlines)
  strokes_of(outlines)
}

test "tiles that fit exactly keep every side, and get no new line" (tiles: Tiles) {
  doubling = each(300, 600, 1500)
  for seed in 0..30 {
    var dice = random.new(seed)
    drawing = fitted(tiles, doubling, edit dice)
    strokes = cleaned(drawing, doubling: doubling)
    expect furthest_stray(strokes, drawing) <= 5.0
    expect furthest_stray(drawing, strokes) <= 5.0
  }
}

test "no sample gets a third row, whatever may be retraced" (sample: Sample) {
  strokes = cleaned(sample.sketch().strokes)
  for allowance in [some(2500), some(10_000), none] {
    expect sewn_three_times(plan_for(strokes, Settings { allowance })) == 0.0
  }
}

// Lines that wander and turn sharply. Parts of them are gone over again, and may then branch off.
fn gone_over(edit dice: random.Rng) -> List<Stroke> {
  var outlines = List<Outline>()
  for _ in 0..1 + dice.below(6) {
    var points: Outline = [vec2(2.0 + dice.float(), 2.0 + dice.float()) * 15_000.0]
    var angle = dice.float() * tau
    for i in 0..4 + dice.below(25) {
      angle += (dice.float() - 0.5) * if dice.below(6) == 0 { 4.0 } else { 0.5 }
      points.push(points[i] + turn_of(angle) * 900.0)
    }

    outlines.push(points)
    for _ in 0..dice.below(3) {
      slip = turn_of(dice.float() * tau) * dice.float() * [30.0, 200.0, 500.0][dice.below(3)]
      from = dice.below(points.size - 2)
      again = points[from..from + 2 + dice.below(points.size - from - 1)].map(it => it + slip)
      branch = turn_of(dice.float() * tau) * F64(dice.below(2)) * 6000.0
      outlines.push(again + [again[again.size - 1] + branch])
    }
  }

  strokes_of(outlines)
}

// Lines that graze, or meet at a narrow angle, are left together for a short way on purpose. These
// lengths are what's reached on these drawings. Others could reach 8 tolerances, or a gap's length.
test "no lines are left together for long, in a drawing that's full of doubles" {
  (doubling, longest) = each((50, 1200.0), (200, 2000.0), (600, 3000.0), (1500, 6000.0))
  for seed in 0..100 {
    var dice = random.new(seed)
    strokes = cleaned(gone_over(edit dice), doubling: doubling)
    expect longest_overlap(strokes, F64(doubling / 2)) <= longest
  }
}

test "removing doubles doesn't break a drawing into more parts, which would each cost a cut" {
  for seed in 0..300 {
    var dice = random.new(seed)
    drawing = gone_over(edit dice)
    expect Network(cleaned(drawing)).islands().size <= Network(weave(drawing)).islands().size
  }
}

test "a ring that's shorter than a stitch is sewn round, and isn't one stitch in place" {
  ring = ellipse(vec2(60_000.0, 60_000.0), vec2(1500.0, 1500.0))
  drawing = [line([(10_000, 30_000), (110_000, 30_000)])] + strokes_of([ring])
  steps = plan_for(cleaned(drawing), Settings { size: 100_000, stitch: 10_000 }).steps
  round_ring = steps[steps.find_last_where(step => step.move is :jump) else 0..].map(it => it.to)
  expect round_ring.size == 5 and round_ring[0] == round_ring[4]
  for i in 1..5 {
    expect apart(round_ring[i - 1], round_ring[i]).is_near(2121.0, 20.0)
  }
}

// The most times that the needle goes between any two holes, either way.
fn most_rows(plan: Plan) -> Int {
  var rows = Map<List<(Int, Int)>, Int>()
  for i in 1..plan.steps.size {
    if plan.steps[i].move is :jump { continue }
    holes = plan.steps[i - 1..=i].map(step => (Int(step.to.x), Int(step.to.y)))
    rows.get_or_insert(holes.sorted(), 0) += 1
  }

  rows.values().max() else 0
}

test "a leaf that's shorter than a stitch isn't sewn three times along its vein" {
  outlines = read_svg(`<svg><path d="M0 0h105M100 0q2.5 3 5 0q-2.5-3-5 0"/></svg>`).outlines
  strokes = cleaned(strokes_of(centered_on_sheet(outlines)))
  expect strokes.size == 4
  expect most_rows(plan_for(strokes, Settings { size: 100_000, stitch: 10_000 })) == 1
}

test "no stitch is made more than twice, however small the design and long the stitch" {
  settings = Settings { size: each(10_000, 40_000, 180_000), stitch: each(1000, 10_000) }
  for seed in 0..40 {
    var dice = random.new(seed)
    expect most_rows(plan_for(cleaned(gone_over(edit dice)), settings)) <= 2
  }
}

test "nor is one of any sample's" (sample: Sample) {
  strokes = cleaned(sample.sketch().strokes)
  for size in [10_000, 40_000, 180_000] {
    expect most_rows(plan_for(strokes, Settings { size, stitch: 10_000 })) <= 2
  }
}

test "a honeycomb keeps no speck where its junctions almost meet" {
  expect cleaned(pasted(:honeycomb, 10, 6, 0.03, each(24, 25))).size == 211
}

// README.md gives this length, which is 1/400 of the sheet's width.
test "no cleaned stroke is a speck, in tiles that are out of true or in scribbles" (tiles: Tiles) {
  for seed in 0..60 {
    var dice = random.new(seed)
    doubling = [50, 600, 1500][seed % 3]
    for drawing in [pasted(tiles, 5, 4, dice.float() / 4.0, seed), gone_over(edit dice)] {
      expect cleaned(drawing, doubling: doubling).filter(stroke => stroke.length() < 300) == []
    }
  }
}
