import test_tabs { css, open_tab }
import ./settings { Settings }
import ./ui/pages { figures, for_tee, open_with, tee }

with test_tabs

test "a first visit shows the dahlia, which needs no cuts" {
  expect figures(open_tab("/"))[0] == "0"
}

test "the figures are those of the path" {
  expect figures(open_with(tee())) == ["0", "42", "12 in", "2 in", "8 in × 2 in"]
  expect figures(open_with(tee(), Settings { ..for_tee, allowance: 0 }))
    == ["1", "35", "10 in", "0 in", "8 in × 2 in"]
}

test "with nothing to sew, it says so in place of the figures" {
  expect open_with([]).texts(css(".figures"))
    == ["There's nothing to sew yet. Draw a line, or choose a sample."]
}
