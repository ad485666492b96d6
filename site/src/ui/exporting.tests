import test_tabs { css }
import ../helpers/lines { line }
import ../helpers/pages {
  allow, downloaded_threads, ends_of, figures, for_rows, for_tee, go_to, open_at, open_row, path_of,
  peak_path, tee, tee_path,
}
import ../rules/design { Area }
import ../settings { Settings }

with test_tabs

test "a download has the plan that's shown, in the units that are chosen" {
  tab = open_at("Export", tee())
  tab.click("Download CSV")
  go_to(tab, "Sew")
  tab.type("Retrace to save a cut", "0")
  tab.click("Millimeters")
  go_to(tab, "Export")
  for format in ["CSV", "DXF", "SVG"] { tab.click("Download {format}") }
  files = tab.downloads()
  expect files.map(file => copy file.name)
    == ["onethread-in.csv", "onethread-mm.csv", "onethread-mm.dxf", "onethread-mm.svg"]

  (joined, cut) = (files[0].text().lines(), files[1].text().lines())
  expect joined.size == 44
    and joined[1] == "1.0000,4.0000,jump"
    and joined[43] == "9.0000,4.0000,stitch"
  expect joined.count(row => row.ends_with("retrace")) == 7
  expect cut.size == 38 and cut[1] == "25.40000,101.60000,jump"
  expect cut.count(row => row.ends_with("jump")) == 2
  expect files[2].text().ends_with("EOF\r\n") and files[3].text().starts_with("<svg")
}

test "the pattern marks each thread's start, the jumps and the way round" {
  tab = open_at("Export", tee(), Settings { ..for_tee, allowance: 0, order: :left_to_right })
  expect tab.texts(css("#pattern .thread")) == ["Start 1", "Start 2"]
  expect path_of(tab, "#pattern .jumps") == "M90000 20000L50000 20000"
  expect tab.texts(css("#pattern .sign")) == ["1", "2", "3"]
  expect tab.texts(css(".tile-name")) == ["A1", "B1"]
    and tab.has_text(css(".panel"), "takes 2 sheets")
}

test "the pattern shows the retraced stem, and where to start and stop" {
  tab = open_at("Export", tee(), Settings { ..for_tee, stitch: 9000 })
  expect path_of(tab, "#pattern .retraces") == "M50000 40000L50000 33333L50000 26666L50000 20000"
  expect path_of(tab, "#pattern .stitches").bytes.count(byte => byte == 'L') == 13
  expect tab.attribute(css("#pattern .start"), "cx") == "10000"
  expect tab.attribute(css("#pattern .stop"), "x") == "89300"
}

test "on paper there are only the sheets, at their true size" {
  tab = open_at("Export", tee())
  expect not tab.is_visible(css(".sheets"))
  tab.set_printing(true)
  expect tab.is_visible(css(".sheets"))
  expect tab.texts(css(".sheets b")) == ["A1", "B1"] and not tab.is_visible("Print the pattern")

  // A browser has 96 pixels to the inch.
  expect tab.bounding_boxes(css(".sheets svg"))
    .all(box => (box.width, box.height) == (696.0, 888.0))
  expect tab.bounding_boxes(css(".ruler")).map(box => box.width) == [96.0, 96.0]
  expect tab.attribute(css(".sheets section:last-child svg"), "viewBox")
    == "48750 -16250 72500 92500"
}

test "there's nothing to export from an empty sheet, and a huge design can't be printed" {
  empty = open_at("Export", [])
  expect empty.is_disabled("Download CSV") and empty.is_disabled("Print the pattern")
  empty.close()

  huge = Settings { size: 1_000_000, area: Area { width: 1_000_000, height: 1_000_000 } }
  tab = open_at("Export", [line([(0, 0), (9000, 9000)])], huge)
  expect tab.is_enabled("Download SVG") and tab.is_disabled("Print the pattern")
}

test "one repeat is the start of the row, in the files and on the pattern" {
  tab = open_row(peak_path, Settings { ..for_rows, stitch: 1200 })
  row = downloaded_threads(tab)[0]
  whole_pattern = path_of(tab, "#pattern .stitches")
  expect tab.has_text(css(".panel"), "takes 9 sheets") and tab.count(css("#pattern .sign")) == 40
  tab.click("One repeat")
  expect downloaded_threads(tab) == [row[..85]] and ends_of(row[..85]) == [(5.0, 5.5), (11.0, 5.5)]
  expect tab.has_text(css(".panel"), "alone is 84 stitches") and figures(tab).stitches == "840"

  pattern = path_of(tab, "#pattern .stitches")
  expect whole_pattern.starts_with(pattern) and pattern.bytes.count(byte => byte == 'L') == 84
  expect tab.has_text(css(".panel"), "takes 1 sheet ") and tab.count(css("#pattern .sign")) == 4

  for format in ["DXF", "SVG"] { tab.click("Download {format}") }
  files = tab.downloads()
  expect files.map(file => copy file.name) == [
    "onethread-in.csv", "onethread-repeat-in.csv", "onethread-repeat-in.dxf",
    "onethread-repeat-in.svg",
  ]
  expect files[2].text().lines().count(word => word == "VERTEX") == 85
  expect files[3].text().contains("d='{pattern}'")
  tab.click("Whole row")
  expect downloaded_threads(tab) == [row]
}

test "one repeat is only offered, and only exported, for a row with no cuts" {
  tab = open_row(tee_path)
  go_to(tab, "Export")
  tab.click("One repeat")
  expect downloaded_threads(tab).map(ends_of) == [[(5.0, 9.5), (11.0, 9.5)]]
  allow(tab, 0.0)
  expect downloaded_threads(tab).size == 11 and not tab.is_visible("One repeat")
  tab.paste(css(".app"), `<svg><path d="M0 40L30 0L60 40M24 36H36L30 28Z" stroke="black"/></svg>`)
  allow(tab, 36.0)
  expect downloaded_threads(tab).size == 11 and not tab.is_visible("One repeat")
  tab.close()
  expect not open_at("Export", tee()).is_visible("One repeat")
}
