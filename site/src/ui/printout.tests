import test_tabs { BrowserTab, css }
import vectors { vec2 }
import ../art/samples { Sample }
import ../settings { Settings }
import ./pages { figures, for_tee, open_at, tee }
import ./printed { Printed, middle_of, numbers_left_out }

with test_tabs

fn open_sample(sample: Sample, settings: Settings = Settings {}) -> BrowserTab {
  open_at("Export", sample.sketch().strokes, settings)
}

fn expect_readable(tab: BrowserTab) -> Printed {
  printed = Printed(tab)
  expect printed.overprints() == []
  expect printed.texts == List.filled_by(printed.arrows.size, i => "{i + 1}")
  printed
}

fn expect_numbers(tab: BrowserTab, at_least: Int, out_of: Int) {
  shown = expect_readable(tab).numbers.size
  expect shown >= at_least and shown + (numbers_left_out(tab) else 0) == out_of
}

test "the dahlia's numbers can be read, and it has the same stitches and sheets" {
  tab = open_sample(:dahlia)
  expect_numbers(tab, 172, 191)
  expect figures(tab)[1] == "3,372" and tab.has_text(css(".panel"), "takes 6 sheets")
}

test "the feather wreath's numbers can be read" { expect_numbers(open_sample(:wreath), 134, 149) }
test "the night sky's numbers can be read" { expect_numbers(open_sample(:night_sky), 77, 86) }

test "the orange peel keeps all its numbers, and nothing is said to be left out" {
  tab = open_sample(:orange_peel)
  expect_numbers(tab, 96, 96)
  expect not tab.has_text(css(".panel"), "left out")
}

test "a small fern's numbers can be read, or are counted as left out" {
  expect_numbers(open_sample(:fern, Settings { size: 80_000 }), 1, 88)
}

test "each of the dahlia's 35 threads has a Start label that's clear" {
  tab = open_sample(:dahlia, Settings { allowance: 0 })
  _ = expect_readable(tab)
  expect tab.texts(css("#pattern .thread")) == List.filled_by(35, i => "Start {i + 1}")
}

test "a T's numbers lead along the bar, down the stem, back up it and on" {
  printed = expect_readable(open_at("Export", tee(), Settings { ..for_tee, order: :left_to_right }))
  expect printed.arrows.map(arrow => (arrow.shaft.middle(), arrow.shaft.direction())) == [
    (vec2(30_000.0, 20_700.0), vec2(1.0, 0.0)),
    (vec2(49_300.0, 30_000.0), vec2(0.0, 1.0)),
    (vec2(50_700.0, 30_000.0), vec2(0.0, -1.0)),
    (vec2(70_000.0, 20_700.0), vec2(1.0, 0.0)),
  ]
}
