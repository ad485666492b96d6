import test_tabs { css, open_tab }
import ./helpers/pages { bring_back, figures, for_tee, open_with, tee }
import ./settings { Settings }

with test_tabs

test "a first visit shows the dahlia, which needs no cuts" {
  expect figures(open_tab("/"))[0] == "0"
}

test "each sample is sewn as it always has been" {
  tab = open_tab("/")
  for (sample, expected) in [
    ("Feather wreath", ["0", "3,217", "314 in", "48.1 in", "15 in × 15 in"]),
    ("Clamshells", ["0", "2,025", "198 in", "17 in", "18 in × 12.6 in"]),
    ("Orange peel", ["0", "3,456", "339 in", "0 in", "18 in × 13.5 in"]),
    ("Fern", ["0", "2,643", "256 in", "50.9 in", "18 in × 11.4 in"]),
    ("Night sky", ["6", "1,349", "129 in", "11.4 in", "18 in × 12.5 in"]),
    ("Dahlia", ["0", "3,372", "324 in", "88.4 in", "18 in × 12.2 in"]),
  ] {
    tab.click(sample)
    expect figures(tab).join(" | ") == expected.join(" | ")
  }
}

test "the figures are those of the path" {
  expect figures(open_with(tee())) == ["0", "42", "12 in", "2 in", "8 in × 2 in"]
  expect figures(open_with(tee(), Settings { ..for_tee, allowance: 0 }))
    == ["1", "35", "10 in", "0 in", "8 in × 2 in"]
}

test "with nothing to sew, it says so in place of the figures" {
  expect open_with([]).texts(css(".figures"))
    == ["There's nothing to sew yet. Draw a line, or choose a sample."]
}

test "Next leads through the stages, and each fits on a phone" {
  tab = open_tab("/")
  tab.resize(360, 740)
  for stage in ["Clean", "Size", "Sew", "Export"] {
    expect not tab.overflows_horizontally(css("html"))
    tab.click("Next: {stage}")
    expect tab.has_text(css("[role=tab][aria-selected=true]"), stage)
    expect tab.bounding_box(css(".board")).y > 0.0
  }

  expect not tab.overflows_horizontally(css("html"))
}

test "the way on is in sight on a small laptop" {
  tab = open_tab("/")
  tab.resize(1280, 720)
  next = tab.bounding_box("Next: Clean")
  expect next.y + next.height <= 720.0
}

test "so is the way back to my last drawing, which doesn't crowd it out" {
  tab = open_with(tee())
  tab.resize(1280, 720)
  tab.click("Fern")
  for box in [bring_back, "Next: Clean"].map(it => tab.bounding_box(it)) {
    expect box.y + box.height <= 720.0
  }
}

test "saved work that can't be read gives way to the dahlia and the usual settings" {
  tab = open_tab("/")
  usual = figures(tab)
  tab.store(:local, "onethread.sketch", `{"strokes":[{"points":[]}]}`)
  tab.store(:local, "onethread.settings", `{"stitch":0}`)
  tab.reload()
  expect figures(tab) == usual
}

test "nothing that's pressed or typed breaks the page" {
  set_time_limit(120s)
  open_with(tee()).run_random_steps(150)
}
