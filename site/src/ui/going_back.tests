import test_tabs { BrowserTab, css }
import ../helpers/pages {
  allow, downloaded_files, downloaded_threads, ends_of, enter, figures, go_to, open_path_at,
  open_with, path_of, peak_path, tee, tee_path,
}

with test_tabs

const box = "End where it began"

fn toggle(tab: BrowserTab) {
  go_to(tab, "Sew")
  tab.click(box)
}

// The cuts, the length sewn and the length retraced.
fn totals(tab: BrowserTab) -> Text {
  shown = figures(tab)
  "{shown.cuts} | {shown.sewn} | {shown.retraced}"
}

test "the peak turns round at its far end, and retraces every hole" {
  tab = open_path_at("Sew", peak_path)
  expect not tab.is_checked(box)
    and figures(tab).in_words() == "0 cuts, 302 stitches, 30 in sewn, 0 in retraced, 18 in × 12 in"
  out = downloaded_threads(tab)[0]
  expect ends_of(out) == [(1.0, 1.5), (19.0, 1.5)]

  toggle(tab)
  expect figures(tab).in_words()
      == "0 cuts, 604 stitches, 60 in sewn, 30 in retraced, 18 in × 12 in"
    and tab.is_visible("Stitch 604 of 604")
  retraced = path_of(tab, ".cloth .retraces")
  expect retraced.starts_with("M190000 134999L") and retraced.ends_with("L10000 134999")
  expect downloaded_threads(tab) == [out + out.reversed()[1..]]
  rows = downloaded_files(tab)[0].lines()
  expect rows[303].ends_with("stitch") and rows[304..].count(it => it.ends_with("retrace")) == 302

  expect path_of(tab, "#pattern .retraces") == retraced
  expect tab.attribute(css("#pattern .start"), "cx") == "10000"
  expect tab.attribute(css("#pattern .stop"), "x") == "9300"
}

test "the square and the Orange peel already end where they began" {
  tab = open_path_at("Sew", "M0 0H40V40H0Z")
  square = downloaded_files(tab)
  toggle(tab)
  expect figures(tab).in_words() == "0 cuts, 604 stitches, 60 in sewn, 0 in retraced, 15 in × 15 in"
    and downloaded_files(tab) == square

  go_to(tab, "Draw")
  tab.click("Orange peel")
  peel = downloaded_files(tab)
  toggle(tab)
  expect not tab.is_checked(box) and peel != square and downloaded_files(tab) == peel
}

test "the flag goes back along its tail alone" {
  tab = open_path_at("Sew", "M0 0H60V40H20V0")
  expect downloaded_threads(tab).map(ends_of) == [[(1.0, 13.5), (7.0, 13.5)]]
  toggle(tab)
  expect totals(tab) == "0 | 60 in | 6 in"
  expect downloaded_threads(tab).map(ends_of) == [[(1.0, 13.5), (1.0, 13.5)]]
}

test "the line through a diamond goes straight back" {
  tab = open_path_at("Sew", "M0 20H60M15 20L30 0L45 20L30 40Z")
  out = downloaded_threads(tab)[0]
  toggle(tab)
  expect totals(tab) == "0 | 66 in | 18 in"
  way = downloaded_threads(tab)[0][out.size - 1..]
  expect ends_of(way) == [(19.0, 7.5), (1.0, 7.5)] and way.all(((_, y)) => y == 7.5)
}

test "two lines each go back before the cut, in every file" {
  tab = open_path_at("Sew", "M0 0H60M0 40H60")
  toggle(tab)
  expect figures(tab).in_words() == "1 cut, 724 stitches, 72 in sewn, 36 in retraced, 18 in × 12 in"
  expect downloaded_threads(tab).map(ends_of)
    == [[(1.0, 13.5), (1.0, 13.5)], [(19.0, 1.5), (19.0, 1.5)]]

  files = downloaded_files(tab)
  in_dxf = files[1].replace("\r\n", " ").split_text("POLYLINE").list()[1..]
  in_svg = files[2].lines().filter(it => it.starts_with("<path"))
  expect in_dxf.size == 2 and in_svg.size == 2
  for line in in_dxf {
    vertices = line.split_text(" 0 SEQEND").list()[0].split_text(" 0 VERTEX").list()[1..]
    expect vertices.size == 363 and vertices[0] == vertices[362]
  }

  for line in in_svg {
    points = line.replace("<path d='M", "").replace("'/>", "").split('L').list()
    expect points.size == 363 and points[0] == points[362]
  }
}

test "an allowance of Never doesn't limit the way back, and the bars don't change" {
  tab = open_path_at("Sew", tee_path)
  allow(tab, 0.0)
  bars = tab.texts(css(".bars span"))
  toggle(tab)
  expect totals(tab) == "1 | 60 in | 30 in" and tab.texts(css(".bars span")) == bars
}

test "a row hides the box and ignores it, but it keeps its setting" {
  tab = open_path_at("Sew", peak_path)
  go_to(tab, "Size")
  tab.click("Edge to edge")
  row = downloaded_files(tab)
  go_to(tab, "Size")
  tab.click("One motif")
  toggle(tab)

  go_to(tab, "Size")
  tab.click("Edge to edge")
  go_to(tab, "Sew")
  expect not tab.is_visible(box) and downloaded_files(tab) == row
  tab.reload()
  go_to(tab, "Size")
  tab.click("One motif")
  go_to(tab, "Sew")
  expect tab.is_checked(box)
    and figures(tab).in_words() == "0 cuts, 604 stitches, 60 in sewn, 30 in retraced, 18 in × 12 in"
}

test "settings that were saved before there was a box open with it off" {
  tab = open_with(tee())
  tab.store(
    :local,
    "onethread.settings",
    `{"units":"inches","gap":1200,"doubling":600,"area":{"width":200000,"height":150000},"size":80000,"arrangement":"one_motif","row_length":180000,"row_height":40000,"order":"nearest_next","stitch":3000}`,
  )
  tab.reload()
  go_to(tab, "Sew")
  expect not tab.is_checked(box)
    and figures(tab).in_words() == "0 cuts, 42 stitches, 12 in sewn, 2 in retraced, 8 in × 2 in"
}

test "the way back goes round a line that's already sewn twice" {
  // The 3.6 inches under the hump are retraced to save a cut, so the way back is over its 6.
  tab = open_path_at("Sew", "M0 8H60M24 8L30 0L36 8")
  expect totals(tab) == "0 | 27.6 in | 3.6 in"
  toggle(tab)
  expect totals(tab) == "0 | 48 in | 24 in" and tab.count(css(".alert")) == 0
  expect downloaded_threads(tab).map(ends_of) == [[(1.0, 6.3), (1.0, 6.3)]]
}

test "threads that share a retraced line end where they did, and the page says so" {
  // Two forks are joined by a bar of 3.6 inches, with a line of its own below them.
  tab = open_path_at("Sew", "M0 0L24 18L0 36M24 18H36M60 0L36 18L60 36M0 44H60")
  allow(tab, 4.0)
  expect totals(tab) == "2 | 61.2 in | 3.6 in" and tab.count(css(".alert")) == 0
  before = downloaded_threads(tab)
  toggle(tab)
  expect totals(tab) == "2 | 79.2 in | 21.6 in"
  expect tab.has_text(css(".alert"), "2 threads can't go back without sewing a line a third time")
  expect downloaded_threads(tab).count(thread => before.has(thread)) == 2

  allow(tab, 0.0)
  expect tab.count(css(".alert")) == 0
  expect downloaded_threads(tab).all(thread => thread.first() == thread.last())
}

test "a way back that takes too many stitches can be turned off again" {
  tab = open_path_at("Sew", List.filled_by(6, i => "M0 {i * 3}H60").join(""))
  go_to(tab, "Size")
  for field in ["Width", "Depth", "Design's longer side"] { enter(tab, field, "200") }
  go_to(tab, "Sew")
  toggle(tab)
  enter(tab, "Longest stitch", "0.02")
  expect tab.has_text(css(".obstacle"), "too many stitches")
  toggle(tab)
  expect totals(tab) == "5 | 1200 in | 0 in"
}
