import random

const size = 120

fn painted(level_at: fn(Int, Int) -> Int) -> List<u8> {
  var pixels = List<u8>()
  for y in 0..size {
    for x in 0..size {
      level = u8(level_at(x, y))
      pixels.extend([level, level, level, 255])
    }
  }

  pixels
}

fn traced(pixels: [u8]) -> List<Outline> {
  shades = Shades(pixels, size, size)
  trace_picture(Picture { small: shades, full: shades })
}

fn is_on_ring(x: Int, y: Int, half_width: F64 = 3.0) -> Bool {
  (F64(x - 60).hypot(F64(y - 60)) - 40.0).abs() <= half_width
}

// Its center is the middle of pixel (60, 60).
fn is_the_ring(outlines: [Outline]) -> Bool {
  [ring] = outlines else return false
  ring[0] == ring[ring.size - 1] and ring.all(it => (it - 60.5).length().is_near(40.0, 1.5))
}

test "a thick ring is one closed line down its middle, in dark ink or light" {
  expect is_the_ring(traced(painted((x, y) => if is_on_ring(x, y) { 20 } else { 250 })))
  expect is_the_ring(traced(painted((x, y) => if is_on_ring(x, y) { 250 } else { 20 })))
}

test "neither a shadow nor dust is taken for a line" {
  pixels = painted((x, y) => {
    paper = 250 - x * 5 / 4
    if is_on_ring(x, y) or (x / 3 == 20 and y / 3 == 20) { paper / 2 } else { paper }
  })

  expect is_the_ring(traced(pixels))
}

test "a T is three lines that meet" {
  pixels = painted((x, y) => {
    if (20 <= y < 25 and 10 <= x < 110) or (58 <= x < 63 and 20 <= y < 100) { 0 } else { 255 }
  })

  lines = traced(pixels)
  ends = lines.flat_map(line => [line[0], line[line.size - 1]])
  expect lines.size == 3 and ends.count(end => end.x.is_near(60.5, 2.0) and end.y < 25.5) == 3
}

test "a blank or transparent picture has no lines" {
  expect traced(painted((_, _) => 255)).is_empty()
  expect traced(List.filled(size * size * 4, u8(0))).is_empty()
}

fn has_the_ring(outlines: [Outline]) -> Bool { outlines.any(it => is_the_ring([copy it])) }

test "a drawing that's photographed in dim light is traced" {
  pixels = painted((x, y) => if is_on_ring(x, y) { 17 } else { 85 })
  expect is_the_ring(traced(pixels))
}

test "so is one on a dark table, which has more of the picture than the paper has" {
  pixels = painted((x, y) => {
    is_on_paper = 12 <= min(x, y) and max(x, y) < 108
    if is_on_paper and not is_on_ring(x, y) { 150 } else { 10 }
  })

  expect has_the_ring(traced(pixels))
}

// Shades that are much closer than these are too faint to be told from a shadow.
test "a line is found in any shade on any other, lighter or darker, and through grain" {
  (paper, ink) = (each(5, 85, 165, 250), each(5, 85, 165, 250))
  var dice = random.new(paper + ink)
  specks = List.filled_by(size * size, _ => dice.below(11) - 5)
  pixels = painted(
    (x, y) => (if is_on_ring(x, y, half_width: 1.5) { ink } else { paper }) + specks[y * size + x]
  )
  lines = traced(pixels)
  expect if ink == paper { lines.is_empty() } else { is_the_ring(lines) }
}

test "a crosshatch is traced along its lines and not between them, however far apart they are" {
  (spacing, paper) = (each(6..30), each(10, 245))
  var dice = random.new(spacing)
  specks = List.filled_by(size * size, _ => dice.below(11) - 5)
  pixels = painted((x, y) => {
    (if x % spacing == 3 or y % spacing == 3 { 255 - paper } else { paper }) + specks[y * size + x]
  })

  points = traced(pixels).flat_map(line => line)
  is_on_line =
    points.map(it => [it.x, it.y].any(at => at.floor_mod(F64(spacing)).is_near(3.5, 1.0)))
  expect points.size > 4 * size and not is_on_line.has(false)
}

// The paper's corners are light between two darks, as a light line is.
test "a faint line is found on paper that lies askew on a table, whichever is the darker" {
  tilt = each(0.03, 0.2, 0.8)
  (table_top, paper, ink) = each((20, 210, 140), (0, 255, 170), (240, 30, 105))
  var levels = List<u8>()
  for y in -240..240 {
    for x in -240..240 {
      along = F64(x) * tilt.cos() + F64(y) * tilt.sin()
      across = F64(y) * tilt.cos() - F64(x) * tilt.sin()
      is_ink = (along.hypot(across) - 40.0).abs() <= 1.0
      is_paper = max(along.abs(), across.abs()) < 150.0
      levels.push(u8(if is_ink { ink } else if is_paper { paper } else { table_top }))
    }
  }

  shades = Shades { width: 480, height: 480, levels }
  lines = trace_picture(Picture { small: shades, full: shades })
  expect has_the_ring(lines.map(line => line.map(it => it - 180.0)))
}

test "a heavy line outweighs faint ruling that's on the other side of its ground" {
  (paper, ruling, ink) = each((200, 230, 0), (55, 25, 255))
  pixels = painted((x, y) => {
    if is_on_ring(x, y, half_width: 1.0) { ink } else if y % 5 == 0 { ruling } else { paper }
  })

  expect is_the_ring(traced(pixels))
}
