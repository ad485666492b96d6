import random
import vectors { vec2 }
import ../geometry/segment { segments_of }
import ../geometry/vector { Vector }
import ../helpers/cleaning { cleaned }
import ../helpers/lines { line }
import ../helpers/tangles { tangle }
import ../quilt { Layout }
import ../route/order { Order }
import ../rules/design { Area }
import ../rules/plan { Move, Step }
import ../sheet/samples { Sample }
import ../svg/svg { read_svg }

// A line of an inch and one of half an inch below it, in an area of 2 by 3 inches.
// The second is begun at its right end, which is nearer to the needle.
fn two_lines() -> Plan {
  layout = Layout(
    [line([(0, 0), (10, 0)]), line([(0, 10), (5, 10)])],
    Area { width: 20_000, height: 30_000 },
    10_000,
  )
  layout.plan(none, :top_to_bottom, 6000) else panic("it's a small design")
}

test "a CSV file has every step, measured from the front left corner" {
  expect Format.csv.write(two_lines(), :inches).lines() == [
    "x_in,y_in,move",
    "0.5000,2.0000,jump",
    "1.0000,2.0000,stitch",
    "1.5000,2.0000,stitch",
    "1.0000,1.0000,jump",
    "0.5000,1.0000,stitch",
  ]

  expect Format.csv.write(two_lines(), :millimeters).lines()[..2]
    == ["x_mm,y_mm,move", "12.70000,50.80000,jump"]
  expect exact(1, :millimeters) == "0.00254" and exact(10_001, :inches) == "1.0001"
}

test "a DXF file has a polyline for each thread" {
  lines = Format.dxf.write(two_lines(), :millimeters).split_text("\r\n").list()
  var entities = List<Text>()
  for i in 0..lines.size - 1 by 2 {
    if lines[i] == "0" { entities.push(lines[i + 1]) }
  }

  expect entities.join(" ")
    == "SECTION ENDSEC SECTION POLYLINE VERTEX VERTEX VERTEX SEQEND POLYLINE VERTEX VERTEX SEQEND ENDSEC EOF"
  words = lines.join(" ")
  expect words.contains("$INSUNITS 70 4 ")
    and words.contains("10 12.70000 20 25.40000 30 0 0 SEQEND")
  expect words.contains("70 0 0 VERTEX 8 0 10 12.70000 20 50.80000 ")
}

test "an SVG file is at full size, and reads back as the threads" {
  file = Format.svg.write(two_lines(), :inches)
  expect file.contains("width='2.0000in' height='3.0000in' viewBox='0 0 20000 30000'")
  expect read_svg(file).outlines == [
    [vec2(5000.0, 10_000.0), vec2(10_000.0, 10_000.0), vec2(15_000.0, 10_000.0)],
    [vec2(10_000.0, 20_000.0), vec2(5000.0, 20_000.0)],
  ]
}

// The claims stop at the Plan, so this checks the rules again on what a machine is given.
fn expect_rules_in_file(plan: Plan, units: Units) {
  (area, segments) = (plan.design.area, plan.design.strokes.flat_map(segments_of))
  var needle: Vector? = none
  for row in Format.csv.write(plan, units).lines()[1..] {
    [x, y, move] = row.split(',').list() else panic("a row has three columns")
    place = vec2(x.to_float() else -1.0, y.to_float() else -1.0) / units.to_an_inch * 10_000.0
    expect 0.0 <= place.x <= F64(area.width) + 0.001 and 0.0 <= place.y <= F64(area.height) + 0.001
    hole = vector.nearest_point(vec2(place.x, F64(area.height) - place.y))
    expect segments.any(segment => segment.distance_to(hole) <= 2.5)
    if move != "jump" {
      from = needle else panic("the first move is a jump")
      expect (place - from).length() <= F64(plan.longest) + 0.001
    }

    needle = place
  }
}

fn hole_at(x: Str, y: Str, plan: Plan, units: Units) -> Point {
  place = vec2(x.to_float() else -1.0, y.to_float() else -1.0) / units.to_an_inch * 10_000.0
  vector.nearest_point(vec2(place.x, F64(plan.design.area.height) - place.y))
}

// Each format has every step, in order, and marks just the jumps as jumps.
fn expect_plan_in_files(plan: Plan, units: Units) {
  rows = Format.csv.write(plan, units).lines()[1..].map(row => {
    [x, y, move] = row.split(',').list() else panic("a row has three columns")
    Step { move: Move.from_name(move) else panic("it's a move"), to: hole_at(x, y, plan, units) }
  })

  expect rows == plan.steps

  var in_dxf = List<(Bool, Point)>(), in_svg = List<(Bool, Point)>()
  words = Format.dxf.write(plan, units).split_text("\r\n").list()
  for i, word in words {
    if word != "VERTEX" { continue }
    expect words[i + 3] == "10" and words[i + 5] == "20"
    in_dxf.push((words[i - 10] != "VERTEX", hole_at(words[i + 4], words[i + 6], plan, units)))
  }

  for outline in read_svg(Format.svg.write(plan, units)).outlines {
    for i, place in outline { in_svg.push((i == 0, vector.nearest_point(place))) }
  }

  planned = plan.steps.map(step => (step.move is :jump, step.to))
  expect in_dxf == planned and in_svg == planned
}

test "the exported file of any tangle keeps the rules" (goes_back: Bool) {
  for seed in 0..60 {
    var dice = random.new(seed)
    area = Area { width: 10_000 + dice.below(40_000), height: 10_000 + dice.below(40_000) }
    layout = Layout(tangle(edit dice, 1 + dice.below(12), 5), area, 10_000 + dice.below(60_000))
    plan = layout.plan(
      dice.below(50_000),
      Order.all[seed % 4],
      500 + dice.below(3000),
      goes_back: goes_back,
    ) else panic("it's a small design")
    expect_rules_in_file(plan, Units.all[seed % 2])
    expect_plan_in_files(plan, Units.all[seed % 2])
  }
}

test "so does that of each sample" (sample: Sample) {
  strokes = cleaned(sample.sketch().strokes)
  layout = Layout(strokes, Area { width: 150_000, height: 90_000 }, 200_000)
  expect_rules_in_file(
    layout.plan(30_000, :center_out, 2500) else panic("it's small"),
    :millimeters,
  )
}
