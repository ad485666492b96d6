// Pictures at their real sizes, which the browser decodes and the page traces.
import math { pi }
import random
import test_tabs { BrowserTab, becomes_true, css }
import ../helpers/pages { downloaded_files, figures, go_to, open_with }
import ../settings { Settings, widest_gap }

with test_tabs

// A bitmap file in 256 grays. Its rows go from the bottom up, as runs of one gray.
fn gray_picture(width: Int, height: Int, level_at: fn(F64, F64) -> F64) -> List<u8> {
  var body = List<u8>()
  for level in 0..256 { body.extend([u8(level), u8(level), u8(level), 0]) }
  for y in reverse 0..height {
    for x in 0..width {
      level = u8(level_at(F64(x) + 0.5, F64(y) + 0.5).round().to_int_clamped(0, 255))
      if x > 0 and body[body.size - 1] == level and body[body.size - 2] < 255 {
        body[body.size - 2] += 1
      } else {
        body.extend([1, level])
      }
    }

    body.extend([0, if y == 0 { 1 } else { 0 }])
  }

  var file: List<u8> = copy "BM".bytes
  for word in [54 + body.size, 0, 1078, 40, width, height, 1 + (8 << 16), 1, body.size - 1024] {
    file.put_le32(u32(word))
  }

  file + List.filled(16, u8(0)) + body
}

fn open_picture(picture: [u8]) -> BrowserTab {
  tab = open_with([], Settings {})
  tab.add_file("scan.bmp", "image/bmp", picture)
  tab.drop_files(css(".app"), ["scan.bmp"])
  expect becomes_true(60s, () => tab.count(css(".toast")) > 0)
  tab
}

fn inches_in(figure: Str) -> List<F64> { figure.words().list().filter_map(it => it.to_float()) }

test "a pencil circle on a Letter page is traced whole, and the paper's ruling isn't" {
  set_time_limit(120s)
  (thickness, gray, ruling) =
    each((2.0, 128.0, 255.0), (3.0, 160.0, 255.0), (2.0, 160.0, 255.0), (3.0, 160.0, 215.0))
  picture = gray_picture(2550, 3300, (x, y) => {
    is_on_circle = ((x - 1275.0).hypot(y - 1650.0) - 1000.0).abs() <= thickness / 2.0
    if is_on_circle { gray } else if y.floor_mod(85.0) < 3.0 { ruling } else { 255.0 }
  })

  shown = figures(open_picture(picture))
  expect shown.cuts == "0" and inches_in(shown.sewn)[0].is_near(47.1, 0.25)
  expect inches_in(shown.size).map(side => side.is_near(15.0, 0.1)) == [true, true]
}

// A long loop with round ends, in a picture that's six times as wide as it's high. It's a little
// tilted, so it crosses the pixels at every angle and every offset.
fn distance_from_loop(x: F64, y: F64, width: F64) -> F64 {
  (along, across) = (x - width / 2.0, y - width / 12.0 - (x - width / 2.0) / 100.0)
  (max(along.abs() - 0.4 * width, 0.0).hypot(across) - 0.05 * width).abs()
}

// How much of a pixel is covered by a line, when their middles are this far apart.
fn cover(distance: F64, thickness: F64) -> F64 {
  (thickness / 2.0 + 0.5 - distance).clamp(0.0, 1.0)
}

// The loop is sewn 18 inches wide, which makes it 38.3 inches round.
fn expect_the_loop(tab: BrowserTab) {
  shown = figures(tab)
  expect tab.is_visible("Found 1 stroke. Undo brings your last drawing back.")
  expect shown.cuts == "0" and inches_in(shown.sewn)[0].is_near(38.3, 0.2)
}

test "a line that differs by a third is whole, and one under a fifth is left out, at any size" {
  set_time_limit(120s)
  width = each(480, 906, 1350, 1800, 2556, 3600)
  (paper, ink, ruling, thickness) = each(
    (255.0, 170.0, 205.0, 2.0),
    (120.0, 80.0, 97.0, 2.0),
    (0.0, 85.0, 50.0, 2.0),
    (240.0, 160.0, 193.0, 7.0),
  )

  picture = gray_picture(width, width / 6, (x, y) => {
    ground = if y.floor_mod(50.0) < 4.0 or x.floor_mod(170.0) < 2.0 { ruling } else { paper }
    ground + (ink - ground) * cover(distance_from_loop(x, y, F64(width)), thickness)
  })

  expect_the_loop(open_picture(picture))
}

test "a faint line is whole beside heavy black ones, and across a shadow" {
  set_time_limit(120s)
  (width, thickness) = (each(900, 3600), each(2.0, 9.0))
  picture = gray_picture(width, width / 6, (x, y) => {
    (across, down) = (x / F64(width), y / F64(width))
    paper = 250.0 - 60.0 * ((across - 0.7) * 50.0).clamp(0.0, 1.0)
    is_on_bar = 0.2 < across < 0.6 and 0.045 < down < 0.075
    faint = cover(distance_from_loop(x, y, F64(width)), thickness)
    if is_on_bar { 0.0 } else { paper * (1.0 - faint / 3.0) }
  })

  tab = open_picture(picture)
  expect tab.is_visible("Found 2 strokes. Undo brings your last drawing back.")
  expect figures(tab).cuts == "1" and inches_in(figures(tab).sewn)[0].is_near(38.3 + 7.4, 0.3)
}

test "the grain of a large photograph isn't traced, on the paper or on a dark table" {
  set_time_limit(120s)
  paper = each(40.0, 200.0)
  var dice = random.new(1)
  specks = List.filled_by(100_003, _ => F64(dice.below(21) - 10))
  picture = gray_picture(3600, 600, (x, y) => {
    speck = specks[(y * 3600.0 + x).to_int_clamped() % specks.size]
    speck + paper * (1.0 - 0.7 * cover(distance_from_loop(x, y, 3600.0), 6.0))
  })

  expect_the_loop(open_picture(picture))
}

fn solid_and_dashed(ink: F64, paper: F64) -> List<u8> {
  gray_picture(900, 900, (x, y) => {
    is_on_dash = (y - 600.0).abs() < 4.0 and (x - 150.0).floor_mod(18.0) < 14.0
    if 150.0 < x < 750.0 and ((y - 200.0).abs() < 4.0 or is_on_dash) { ink } else { paper }
  })
}

test "a bold dashed line is found beside a solid one, and its gaps can be closed" {
  set_time_limit(120s)
  tab = open_picture(solid_and_dashed(0.0, 255.0))
  size = inches_in(figures(tab).size)
  expect size[0] == 18.0 and size[1].is_near(12.0, 0.2)
  go_to(tab, "Clean")
  tab.type("Close gaps", "{widest_gap}")
  expect figures(tab).cuts == "1" and inches_in(figures(tab).sewn)[0].is_near(36.0, 0.5)
}

test "the same lines in white on black give the same files" {
  set_time_limit(120s)
  dark = open_picture(solid_and_dashed(0.0, 255.0))
  files = downloaded_files(dark)
  dark.close()

  light = open_picture(solid_and_dashed(255.0, 0.0))
  expect figures(light).cuts == "1" and figures(light).sewn == "35.7 in"
  expect downloaded_files(light) == files
}

test "a finely dashed circle on a Letter page is sewn whole" {
  set_time_limit(120s)
  dash = each(17.0, 25.0, 37.0)
  picture = gray_picture(2550, 3300, (x, y) => {
    radius = (x - 1275.0).hypot(y - 1650.0)
    off = min((radius - 500.0).abs(), (radius - 1000.0).abs())
    if off > 3.0 { return 255.0 }
    along = ((y - 1650.0).atan2(x - 1275.0) + pi) * 1000.0
    is_in_gap = radius > 750.0 and along.floor_mod(dash + 12.0) >= dash
    if is_in_gap { 255.0 } else { 255.0 * (1.0 - cover(off, 4.0)) }
  })

  shown = figures(open_picture(picture))
  expect shown.cuts == "1" and inches_in(shown.sewn)[0].is_near(70.7, 0.5)
  expect inches_in(shown.size).map(side => side.is_near(15.0, 0.1)) == [true, true]
}

test "a row of square specks is still dust" {
  set_time_limit(120s)
  picture = gray_picture(900, 900, (x, y) => {
    is_on_speck = (20.0 < x < 25.0 or 875.0 < x < 880.0) and 50.0 < y.floor_mod(100.0) < 55.0
    off = ((x - 450.0).hypot(y - 450.0) - 300.0).abs()
    if is_on_speck { 0.0 } else { 255.0 * (1.0 - cover(off, 4.0)) }
  })

  tab = open_picture(picture)
  expect tab.is_visible("Found 1 stroke. Undo brings your last drawing back.")
  expect figures(tab).cuts == "0" and inches_in(figures(tab).sewn)[0].is_near(47.1, 0.25)
}
