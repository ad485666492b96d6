import ../clean/clean { clean }
import ../helpers/cleaning { cleaned, usual }
import ../quilt { Layout }

fn cuts(sample: Sample, allowance: Size?) -> Int {
  Layout(cleaned(sample.sketch().strokes), usual.area, usual.size).cuts(allowance)
}

test "each sample can be sewn with one thread, except for the seven parts of the night sky" {
  expect Sample.all.map(sample => cuts(sample, none)) == [0, 0, 0, 0, 0, 6]
}

test "tidy curves that graze each other aren't taken for doubles" {
  for sample in [Sample.clamshells, Sample.orange_peel] {
    expect clean(sample.sketch().strokes, usual.gap, usual.doubling)?.doubles.size == 0
  }

  expect cuts(:orange_peel, 0) == 0
}
