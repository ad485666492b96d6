// Dashes and dust at the limits of their rule. Lengths are in pixels of a picture that's 900 wide,
// of which 1/200 is 4.5, and the picture is drawn at `scale` times that size.
import vectors { vec2 }
import ../geometry/outline { turn_of }
import ./shades { Shades }
import ./tracing { trace_picture }

const width = 900
const height = 80

data Bar { center: Vector, along: Vector, length: F64, width: F64, is_round: Bool = false }

// How far a place is outside the bar, which is below 0 for one that's inside.
fn Bar.distance_to(self, place: Vector) -> F64 {
  off = vec2((place - @center).dot(@along), (place - @center).cross(@along)).abs()
  if @is_round {
    return max(off.x - (@length - @width) / 2.0, 0.0).hypot(off.y) - @width / 2.0
  }

  max(off.x - @length / 2.0, off.y - @width / 2.0)
}

fn traced(bars: [Bar], scale: Int, ink: Int = 0) -> List<Outline> {
  var levels = List.filled(width * height * scale * scale, u8(255))
  for bar in bars {
    (middle, reach) = (bar.center * F64(scale), (bar.length + bar.width) / 2.0 * F64(scale))
    for y in (middle.y - reach).to_int_clamped(0)..(middle.y + reach).to_int_clamped(
      0,
      height * scale,
    ) {
      for x in (middle.x - reach).to_int_clamped(0)..(middle.x + reach).to_int_clamped(
        0,
        width * scale,
      ) {
        outside = bar.distance_to((vec2(F64(x), F64(y)) + 0.5) / F64(scale)) * F64(scale)
        level = 255.0 - F64(255 - ink) * (0.5 - outside).clamp(0.0, 1.0)
        edit pixel = levels[y * width * scale + x]
        pixel = min(pixel, u8(level.round().to_int_clamped(0, 255)))
      }
    }
  }

  var totals = List.filled(width * height, 0)
  for at, level in levels {
    totals[at / (width * scale) / scale * width + at % (width * scale) / scale] += level
  }

  small = Shades { width, height, levels: totals.map(total => u8(total / (scale * scale))) }
  full = Shades { width: width * scale, height: height * scale, levels }
  trace_picture(Picture { small, full })
}

// Eleven copies of some bars that are given round the origin, each at another angle and offset.
fn at_each_angle(bars: [Bar]) -> List<Bar> {
  List.filled_by(11, i => F64(i)).flat_map(i => {
    (turn, place) = (turn_of(i * 0.1571), vec2(45.0 + i * 80.3, 40.0 + i * 0.1))
    bars.map(bar => Bar {
      ..bar,
      center: place + bar.center.rotate(turn),
      along: bar.along.rotate(turn),
    })
  })
}

fn level_bar(x: F64, y: F64, length: F64, thickness: F64) -> Bar {
  Bar { center: vec2(x, y), along: vec2(1.0, 0.0), length, width: thickness }
}

fn three_dashes(length: F64, thickness: F64, gap: F64) -> List<Bar> {
  List.filled_by(3, i => level_bar(F64(i - 1) * (length + gap), 0.0, length, thickness))
}

fn passes_near(lines: [Outline], place: Vector) -> Bool {
  lines.any(
    line => List
      .filled_by(line.size - 1, i => (line[i], line[i + 1] - line[i]))
      .any(((from, step)) => {
        share = ((place - from).dot(step) / step.length_squared()).clamp(0.0, 1.0)
        (from + step * share - place).length() <= 1.25
      })
  )
}

// The middle half of each bar is traced, and nothing is traced that's off the bars.
fn expect_traced(bars: [Bar], lines: [Outline]) {
  expect bars.filter(bar => {
    not [-0.25, 0.0, 0.25].all(
      share => passes_near(lines, bar.center + bar.along * (share * bar.length))
    )
  }) == []

  expect lines.flat_map(line => line).filter(point => bars.all(bar => bar.distance_to(point) > 1.5))
    == []
}

test "three long patches in a row are traced, at any angle, weight and size of picture" {
  set_time_limit(120s)
  (scale, length, thickness) = each(
    (1, 4.5, 2.0),
    (1, 4.5, 3.0),
    (1, 7.0, 2.0),
    (1, 9.0, 6.0),
    (1, 15.0, 10.0),
    (2, 4.5, 1.0),
    (2, 6.0, 4.0),
    (4, 4.5, 0.5),
    (4, 4.5, 3.0),
    (4, 8.0, 1.0),
  )

  for (gap, is_round, ink) in [
    (length, false, 0),
    (length, true, 170),
    (3.0, false, 170),
    (3.0, true, 0),
  ] {
    bars = at_each_angle(three_dashes(length, thickness, gap).map(bar => Bar { ..bar, is_round }))
    expect_traced(bars, traced(bars, scale, ink))
  }
}

test "a short dash is traced beside long ones, a corner or a crossing" {
  set_time_limit(120s)
  upright = Bar { ..level_bar(0.0, 0.0, 16.0, 2.0), along: vec2(0.0, 1.0) }
  (before, after) = (level_bar(-15.0, 0.0, 6.0, 2.0), level_bar(15.0, 0.0, 6.0, 2.0))
  (short, others): (List<Bar>, List<Bar>) = each(
    (
      [level_bar(0.0, 0.0, 6.0, 2.0)],
      [level_bar(-21.0, 0.0, 26.0, 2.0), level_bar(21.0, 0.0, 26.0, 2.0)],
    ),
    (
      [level_bar(-31.0, 0.0, 6.0, 2.0)],
      [level_bar(-13.0, 0.0, 20.0, 2.0), level_bar(23.0, 0.0, 20.0, 2.0)],
    ),
    ([before, after], [level_bar(0.0, 0.0, 16.0, 2.0), upright]),
    (
      [before, Bar { ..upright, center: vec2(7.0, 22.0), length: 6.0 }],
      [level_bar(0.0, 0.0, 16.0, 2.0), Bar { ..upright, center: vec2(7.0, 7.0) }],
    ),
  )

  bars = at_each_angle(short + others)
  expect_traced(bars, traced(bars, each(1, 3)))
}

test "where two dashed lines cross, the dashes that run together aren't dust" {
  set_time_limit(120s)
  (scale, thickness) = each((1, 2.0), (4, 1.0))
  level = List.filled_by(7, i => level_bar(F64(i - 3) * 10.0, 0.0, 6.0, thickness))
  upright =
    level.map(bar => Bar { ..bar, center: bar.center.perpendicular(), along: vec2(0.0, 1.0) })
  lines = traced(at_each_angle(level + upright), scale)
  expect at_each_angle(level + upright).filter(bar => not passes_near(lines, bar.center)) == []
}

test "patches that miss any part of the rule are dust" {
  set_time_limit(120s)
  scale = each(1, 3)
  dust: List<Bar> = each(
    three_dashes(6.0, 2.0, 4.0)[..1].list(),
    three_dashes(6.0, 2.0, 4.0)[..2].list(),
    three_dashes(3.5, 2.0, 3.0),
    three_dashes(6.0, 5.0, 4.0),
    three_dashes(6.0, 2.0, 8.0),
    List.filled_by(5, i => level_bar(0.0, F64(i - 2) * 5.0, 6.0, 2.0)),
  )

  expect traced(at_each_angle(dust), scale) == []
}

test "faint dashes are left out, as a faint line is" {
  expect traced(at_each_angle(three_dashes(7.0, 3.0, 4.0)), each(1, 3), ink: 205) == []
}
