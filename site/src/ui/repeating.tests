import test_tabs { css }
import ../helpers/pages {
  allow, downloaded_threads, ends_of, enter, figures, for_rows, go_to, on_sheet, open_at,
  open_path_at, open_row, open_with, peak_path, row_figures, tee, tee_path, warnings,
}
import ../route/order { Order }
import ../rules/design { Area }
import ../settings { Settings }

with test_tabs

test "settings that were saved before there were rows open as one motif" {
  tab = open_with(tee())
  tab.store(
    :local,
    "onethread.settings",
    `{"units":"inches","gap":1200,"doubling":600,"area":{"width":200000,"height":150000},"size":80000,"order":"nearest_next","stitch":3000}`,
  )
  tab.reload()
  go_to(tab, "Size")
  expect tab.texts(css(".panel [aria-pressed=true]")) == ["One motif"]
  expect figures(tab).in_words() == "0 cuts, 42 stitches, 12 in sewn, 2 in retraced, 8 in × 2 in"
  tab.click("Edge to edge")
  expect (tab.value("Row length"), tab.value("Row height")) == ("18", "4")
  tab.reload()
  expect row_figures(tab) == "2 repeats | 0 | 27 in | 4.5 in | 18 in × 2.25 in"
}

test "the peak is repeated as few times as keep it within the row height" {
  tab = open_row(peak_path, Settings { ..for_rows, stitch: 1200 })
  expect row_figures(tab) == "10 repeats | 0 | 100 in | 0 in | 60 in × 4 in"
    and figures(tab).stitches == "840"
  expect tab.is_visible("The marks are level, so the motif isn't turned.")
  expect downloaded_threads(tab).map(ends_of) == [[(5.0, 5.5), (65.0, 5.5)]]
  go_to(tab, "Size")
  enter(tab, "Row height", "3.9")
  expect row_figures(tab) == "11 repeats | 0 | 100 in | 0 in | 60 in × 3.64 in"
  enter(tab, "Row height", "4.2")
  expect tab.count(css(".alert")) == 0
  enter(tab, "Width", "50")
  enter(tab, "Depth", "3")
  expect tab.texts(css(".alert"))
    == ["That doesn't fit, so the row is cut down to 50 in long and 3 in high."]
  expect row_figures(tab) == "12 repeats | 0 | 83.3 in | 0 in | 50 in × 2.78 in"
}

test "a row's length and height are from 1 to 200 inches" {
  tab = open_row(peak_path)
  for (field, in_use) in [("Row length", "60 in"), ("Row height", "4.2 in")] {
    for text in ["0.9", "201"] {
      enter(tab, field, text)
      expect warnings(tab)
        == ["“{text}” wasn't used for {field}, which is still {in_use}. Enter 1 in to 200 in."]
    }

    enter(tab, field, "1")
  }

  expect row_figures(tab).starts_with("1 repeat | 0 | 1.67 in")
}

test "the tilted peak is turned in the row, but not on the sheet or as one motif" {
  tilted = "M0 0L17.6 -46.8L57.6 -16.8"
  tab = open_path_at("Size", tilted, Settings { ..for_rows, arrangement: :one_motif })
  alone = downloaded_threads(tab)
  go_to(tab, "Draw")
  drawn = on_sheet(tab)
  go_to(tab, "Size")
  tab.click("Edge to edge")
  expect tab.is_visible("The motif is turned by 16 degrees, so that its marks are level.")
  expect row_figures(tab) == "10 repeats | 0 | 100 in | 0 in | 60 in × 4 in"
  enter(tab, "Row height", "4")
  expect row_figures(tab) == "10 repeats | 0 | 100 in | 0 in | 60 in × 4 in"
  go_to(tab, "Draw")
  expect on_sheet(tab) == drawn
  go_to(tab, "Size")
  tab.click("One motif")
  expect downloaded_threads(tab) == alone
}

test "the T's stems are retraced from an allowance of 4 inches, as the bars foretell" {
  tab = open_row(tee_path)
  joined = "10 repeats | 0 | 140 in | 40 in | 60 in × 4 in"
  expect row_figures(tab) == joined
  allow(tab, 6.0)
  expect tab.texts(css(".bars span")).join(",") == "10,,,,,,,,0,0,,,,,,"
  expect tab.is_visible("This saves 10 of 10 cuts.") and row_figures(tab) == joined
  allow(tab, each(3.0, 0.0))
  expect row_figures(tab) == "10 repeats | 10 | 100 in | 0 in | 60 in × 4 in"
  for order in Order.all {
    go_to(tab, "Sew")
    tab.type("Sewing order", order.label)
    threads = downloaded_threads(tab)
    expect ends_of(threads[0]) == [(5.0, 9.5), (65.0, 9.5)] and threads[0].all(((_, y)) => y == 9.5)
    expect threads[1][0].0 == match order {
      :nearest_next | :top_to_bottom => 62.0
      :left_to_right => 8.0
      :center_out => 38.0
    }
  }
}

test "a spur that leans over the next repeat counts in the row's length" {
  tab = open_row("M0 40H40L70 0", Settings { ..for_rows, row_length: 590_000 })
  expect row_figures(tab) == "14 repeats | 0 | 196 in | 70 in | 59 in × 4 in"
  threads = downloaded_threads(tab)
  expect threads.map(ends_of) == [[(5.5, 5.5), (61.5, 5.5)]] and threads[0].has((64.5, 9.5))
  allow(tab, 0.0)
  expect row_figures(tab) == "14 repeats | 14 | 126 in | 0 in | 59 in × 4 in"
  expect ends_of(downloaded_threads(tab)[0]) == [(5.5, 5.5), (61.5, 5.5)]
}

test "circles touch, and take two threads across the row unless half of each is retraced" {
  tab = open_with([], for_rows)
  tab.paste(css(".app"), `<svg><circle cx="50" cy="50" r="40" fill="none" stroke="black"/></svg>`)
  expect row_figures(tab) == "15 repeats | 0 | 283 in | 94.2 in | 60 in × 4 in"
  allow(tab, each(36.0, 0.0))
  expect row_figures(tab) == "15 repeats | 1 | 188 in | 0 in | 60 in × 4 in"
  threads = downloaded_threads(tab)
  expect threads.map(ends_of) == [[(5.0, 7.5), (65.0, 7.5)], [(5.0, 7.5), (65.0, 7.5)]]
  expect threads.any(it => it.all(((_, y)) => y >= 7.5))
    and threads.any(it => it.all(((_, y)) => y <= 7.5))
}

test "a loose triangle costs a cut in each repeat, after all the peaks are sewn" {
  tab = open_row(peak_path + "M24 36H36L30 28Z")
  expect row_figures(tab) == "10 repeats | 10 | 132 in | 0 in | 60 in × 4 in"
  peaks = downloaded_threads(tab)[0]
  expect ends_of(peaks) == [(5.0, 5.5), (65.0, 5.5)] and peaks.count(((_, y)) => y == 9.5) == 10
  go_to(tab, "Sew")
  expect tab.has_text(css(".trade"), "The drawing has 2 parts that don't touch")
}

test "squares would pile up thread, so only one can be sewn" {
  tab = open_row("M0 0H40V40H0Z")
  expect tab.has_text(css(".obstacle"), "Two repeats would run together for 1 in or more")
  go_to(tab, "Export")
  expect ["Download CSV", "Download DXF", "Download SVG", "Print the pattern"].all(
    it => tab.is_disabled(it)
  )
  go_to(tab, "Size")
  enter(tab, "Row length", "4")
  expect row_figures(tab) == "1 repeat | 0 | 20 in | 4 in | 4 in × 4 in"
  expect downloaded_threads(tab).map(ends_of) == [[(33.0, 5.5), (37.0, 5.5)]]
}

test "a row with nothing to sew, or too much, says so" {
  tab = open_at("Size", [], for_rows)
  expect tab.has_text(css(".obstacle"), "nothing to sew yet") and tab.count(css(".repeats")) == 0
  tab.close()
  wide = Area { width: 2_000_000, height: 150_000 }
  long = open_row("M0 0H10M5 0V60", Settings {
    ..for_rows,
    area: wide,
    row_length: 2_000_000,
    stitch: 200,
  })

  expect long.has_text(css(".obstacle"), "too many stitches. Choose a shorter row")
}

test "tolerances are shown as lengths on the row's repeats" {
  tab = open_row(peak_path)
  go_to(tab, "Clean")
  expect tab.texts(css("output")) == ["Within 0.063 in", "Within 0.031 in"]
}

test "a slight turn isn't called none" {
  expect [0.2, -0.9, -1.2, 1.6].map(degrees => copy turning(degrees).cut(',').0)
    == ["less than 1 degree", "less than 1 degree", "1 degree", "2 degrees"].map(
      amount => "The motif is turned by {amount}"
    )
}
