// Pictures at their real sizes, which the browser decodes and the page traces.
import test_tabs { BrowserTab, becomes_true, css }
import ../settings { Settings }
import ./pages { figures, open_with }

with test_tabs

// A bitmap file in 256 grays. Its rows go from the bottom up, as runs of one gray.
fn gray_picture(width: Int, height: Int, level_at: fn(F64, F64) -> F64) -> List<u8> {
  var body = List<u8>()
  for level in 0..256 { body.extend([u8(level), u8(level), u8(level), 0]) }
  for y in reverse 0..height {
    for x in 0..width {
      level = u8(level_at(F64(x) + 0.5, F64(y) + 0.5).round().to_int_clamped(0, 255))
      if x > 0 and body[body.size - 1] == level and body[body.size - 2] < 255 {
        body[body.size - 2] += 1
      } else {
        body.extend([1, level])
      }
    }

    body.extend([0, if y == 0 { 1 } else { 0 }])
  }

  var file: List<u8> = copy "BM".bytes
  for word in [54 + body.size, 0, 1078, 40, width, height, 1 + (8 << 16), 1, body.size - 1024] {
    file.put_le32(u32(word))
  }

  file + List.filled(16, u8(0)) + body
}

fn open_picture(picture: [u8]) -> BrowserTab {
  tab = open_with([], Settings {})
  tab.add_file("scan.bmp", "image/bmp", picture)
  tab.drop_files(css(".app"), ["scan.bmp"])
  expect becomes_true(60s, () => tab.count(css(".toast")) > 0)
  tab
}

fn inches_in(figure: Str) -> List<F64> { figure.words().list().filter_map(it => it.to_float()) }

test "a pencil circle on a Letter page is traced whole, and the paper's ruling isn't" {
  set_time_limit(120s)
  (thickness, gray, ruling) =
    each((2.0, 128.0, 255.0), (3.0, 160.0, 255.0), (2.0, 160.0, 255.0), (3.0, 160.0, 215.0))
  picture = gray_picture(2550, 3300, (x, y) => {
    is_on_circle = ((x - 1275.0).hypot(y - 1650.0) - 1000.0).abs() <= thickness / 2.0
    if is_on_circle { gray } else if y.floor_mod(85.0) < 3.0 { ruling } else { 255.0 }
  })

  shown = figures(open_picture(picture))
  expect shown[0] == "0" and inches_in(shown[2])[0].is_near(47.1, 0.25)
  expect inches_in(shown[4]).map(side => side.is_near(15.0, 0.1)) == [true, true]
}
