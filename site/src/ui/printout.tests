import random
import test_tabs { BrowserTab, css }
import vectors { vec2 }
import ../geometry/stroke { Stroke }
import ../helpers/lines { line }
import ../helpers/pages { figures, for_tee, open_at, tee }
import ../helpers/printed { Printed, numbers_left_out, stitches_sewn }
import ../route/order { Order }
import ../rules/design { Area }
import ../settings { Settings }
import ../sheet/samples { Sample }

with test_tabs

fn open_sample(sample: Sample, settings: Settings = Settings {}) -> BrowserTab {
  open_at("Export", sample.sketch().strokes, settings)
}

fn expect_readable(tab: BrowserTab, area: Area = Settings {}.area) -> Printed {
  printed = Printed(tab)
  expect printed.overprints() == []
  expect printed.wrong_turns(stitches_sewn(tab, area.height)) == []
  expect printed.cut_off(tab) == []
  expect printed.texts == List.filled_by(printed.arrows.size, i => "{i + 1}")

  // Nothing is shrunk to make it fit.
  expect printed.numbers.all(box => box.height >= 1200.0)
  expect printed.arrows.all(arrow => (arrow.shaft.to - arrow.shaft.from).length() >= 1780.0)
  printed
}

fn expect_numbers(tab: BrowserTab, at_least: Int, out_of: Int) {
  shown = expect_readable(tab).numbers.size
  expect shown >= at_least and shown + (numbers_left_out(tab) else 0) == out_of
}

test "the dahlia's numbers can be read, and it has the same stitches and sheets" {
  tab = open_sample(:dahlia)
  expect_numbers(tab, 172, 191)
  expect figures(tab).stitches == "3,372" and tab.has_text(css(".panel"), "takes 6 sheets")
}

test "the feather wreath's numbers can be read" { expect_numbers(open_sample(:wreath), 134, 149) }
test "the night sky's numbers can be read" { expect_numbers(open_sample(:night_sky), 77, 86) }

test "the orange peel keeps all its numbers, and nothing is said to be left out" {
  tab = open_sample(:orange_peel)
  expect_numbers(tab, 96, 96)
  expect not tab.has_text(css(".panel"), "left out")
}

test "a small fern's numbers can be read, or are counted as left out" {
  expect_numbers(open_sample(:fern, Settings { size: 80_000 }), 1, 88)
}

test "each of the dahlia's 35 threads has a Start label that's clear" {
  tab = open_sample(:dahlia, Settings { allowance: 0 })
  _ = expect_readable(tab)
  expect tab.texts(css("#pattern .thread")) == List.filled_by(35, i => "Start {i + 1}")
}

test "a T's numbers lead along the bar, down the stem, back up it and on" {
  tab = open_at("Export", tee(), Settings { ..for_tee, order: :left_to_right })
  printed = expect_readable(tab, for_tee.area)
  expect printed.arrows.map(arrow => (arrow.shaft.middle(), arrow.shaft.direction())) == [
    (vec2(30_000.0, 20_700.0), vec2(1.0, 0.0)),
    (vec2(49_300.0, 30_000.0), vec2(0.0, 1.0)),
    (vec2(50_700.0, 30_000.0), vec2(0.0, -1.0)),
    (vec2(70_000.0, 20_700.0), vec2(1.0, 0.0)),
  ]
}

// Lines that bend and cross at random.
fn scribble(edit dice: random.Rng) -> List<Stroke> {
  var strokes = List<Stroke>()
  for _ in 0..2 + dice.below(7) {
    var points = List<(Int, Int)>(), heading = dice.float() * 6.3
    var place = vec2(40_000.0 + dice.float() * 40_000.0, 35_000.0 + dice.float() * 20_000.0)
    bend = dice.float() * 0.6 - 0.3
    for _ in 0..8 + dice.below(24) {
      points.push((place.x.to_int_clamped(), place.y.to_int_clamped()))
      heading += bend + dice.float() * 0.2 - 0.1
      place += vec2(heading.cos(), heading.sin()) * 1000.0
    }

    strokes.push(line(points))
  }

  strokes
}

test "any drawing's numbers can be read, and lead the way that it's sewn" {
  var dice = random.new(each(0..12))
  strokes = scribble(edit dice)
  settings = Settings {
    size: 20_000 + dice.below(130_000),
    allowance: [some(0), some(10_000), none][dice.below(3)],
    order: Order.all[dice.below(Order.all.size)],
    stitch: [200, 1000, 3000, 10_000][dice.below(4)],
  }

  tab = open_at("Export", strokes, settings)
  printed = expect_readable(tab)
  expect printed.labels.size == printed.marks.size / 2 and not printed.numbers.is_empty()
}

test "with long stitches, the arrows follow the stitches and not the curve that they cut across" {
  expect expect_readable(open_sample(:clamshells, Settings { stitch: 10_000 })).numbers.size > 0
}

test "numbers of four digits are wider than the sheets' overlap, and are still whole on one" {
  set_time_limit(2m)
  across = List.filled_by(23, i => line([(10_000, 10_000 + i * 3000), (79_000, 10_000 + i * 3000)]))
  down = List.filled_by(24, i => line([(10_000 + i * 3000, 10_000), (10_000 + i * 3000, 76_000)]))
  area = Area { width: 300_000, height: 300_000 }
  tab = open_at("Export", across + down, Settings { area, size: 250_000, stitch: 10_000 })
  expect expect_readable(tab, area).numbers.size > 1050
}

test "the Export stage counts what there's no room for" {
  tab = open_sample(:dahlia, Settings { allowance: 0 })
  expect tab.is_visible("1 number was left out for lack of room.")
  expect not tab.has_text(css(".panel"), "Start label")
  tab.close()

  small = open_sample(:dahlia, Settings { allowance: 0, size: 40_000 })
  missing = 35 - expect_readable(small).labels.size
  expect small.is_visible("{missing} Start labels were left out for lack of room.")
}
