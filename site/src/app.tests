import test_tabs { css, open_tab }
import ./helpers/pages { allow, bring_back, figures, for_tee, open_with, tee }
import ./settings { Settings }

with test_tabs

test "a first visit shows the dahlia, which needs no cuts" {
  expect figures(open_tab("/")).cuts == "0"
}

test "README.md's example gives the figures and the file that it shows" {
  tab = open_tab("/")
  tab.paste(css(".app"), `<svg><path d="M0 0H60M30 0V20" fill="none" stroke="black"/></svg>`)
  expect tab.is_visible("Found 2 strokes. Undo brings your last drawing back.")
  expect figures(tab).in_words() == "0 cuts, 304 stitches, 30 in sewn, 6 in retraced, 18 in × 6 in"
  for stage in ["Clean", "Size", "Sew"] { tab.click("Next: {stage}") }
  allow(tab, 0.0)
  expect figures(tab).in_words() == "1 cut, 243 stitches, 24 in sewn, 0 in retraced, 18 in × 6 in"
  tab.type("Retrace to save a cut", "15")
  tab.click("Next: Export")
  tab.click("Download CSV")
  file = tab.downloads()[0]
  csv = file.text()
  expect file.name == "onethread-in.csv" and csv.lines().size == 2 + 304
  expect csv.lines()[..3] == ["x_in,y_in,move", "1.0000,10.5001,jump", "1.0989,10.5001,stitch"]
}

test "each sample is sewn as it always has been" {
  tab = open_tab("/")
  for (sample, expected) in [
    ("Feather wreath", "0 cuts, 3,217 stitches, 314 in sewn, 48.1 in retraced, 15 in × 15 in"),
    ("Clamshells", "0 cuts, 2,025 stitches, 198 in sewn, 17 in retraced, 18 in × 12.6 in"),
    ("Orange peel", "0 cuts, 3,456 stitches, 339 in sewn, 0 in retraced, 18 in × 13.5 in"),
    ("Fern", "0 cuts, 2,643 stitches, 256 in sewn, 50.9 in retraced, 18 in × 11.4 in"),
    ("Night sky", "6 cuts, 1,349 stitches, 129 in sewn, 11.4 in retraced, 18 in × 12.5 in"),
    ("Dahlia", "0 cuts, 3,372 stitches, 324 in sewn, 88.4 in retraced, 18 in × 12.2 in"),
  ] {
    tab.click(sample)
    expect figures(tab).in_words() == expected
  }
}

test "the figures are those of the path" {
  expect figures(open_with(tee())).in_words()
    == "0 cuts, 42 stitches, 12 in sewn, 2 in retraced, 8 in × 2 in"
  expect figures(open_with(tee(), Settings { ..for_tee, allowance: 0 })).in_words()
    == "1 cut, 35 stitches, 10 in sewn, 0 in retraced, 8 in × 2 in"
}

test "with nothing to sew, it says so in place of the figures" {
  expect open_with([]).texts(css(".figures"))
    == ["There's nothing to sew yet. Draw a line, or choose a sample."]
}

test "Next leads through the stages, and each fits on a phone" {
  tab = open_tab("/")
  tab.resize(360, 740)
  for stage in ["Clean", "Size", "Sew", "Export"] {
    expect not tab.overflows_horizontally(css("html"))
    tab.click("Next: {stage}")
    expect tab.has_text(css("[role=tab][aria-selected=true]"), stage)
    expect tab.bounding_box(css(".board")).y > 0.0
  }

  expect not tab.overflows_horizontally(css("html"))
}

test "the way on is in sight on a small laptop" {
  tab = open_tab("/")
  tab.resize(1280, 720)
  next = tab.bounding_box("Next: Clean")
  expect next.y + next.height <= 720.0
}

test "so is the way back to my last drawing, which doesn't crowd it out" {
  tab = open_with(tee())
  tab.resize(1280, 720)
  tab.click("Fern")
  for box in [bring_back, "Next: Clean"].map(it => tab.bounding_box(it)) {
    expect box.y + box.height <= 720.0
  }
}

test "saved work that can't be read gives way to the dahlia and the usual settings" {
  tab = open_tab("/")
  usual = figures(tab)
  tab.store(:local, "onethread.sketch", `{"strokes":[{"points":[]}]}`)
  tab.store(:local, "onethread.settings", `{"stitch":0}`)
  tab.reload()
  expect figures(tab) == usual
}

test "nothing that's pressed or typed breaks the page" {
  set_time_limit(120s)
  open_with(tee()).run_random_steps(150)
}
