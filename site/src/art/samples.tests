import ../clean/clean { Cleaned, clean }
import ../quilt { Layout }
import ../settings { Settings }

const usual = Settings {}

fn cleaned(sample: Sample) -> Cleaned {
  clean(sample.sketch().strokes, usual.gap, usual.doubling) else panic("no sample is dense")
}

fn cuts(sample: Sample, allowance: Size?) -> Int {
  Layout(cleaned(sample).strokes, usual.area, usual.size).cuts(allowance)
}

test "each sample can be sewn with one thread, except for the seven parts of the night sky" {
  expect Sample.all.map(sample => cuts(sample, none)) == [0, 0, 0, 0, 0, 6]
}

test "tidy curves that graze each other aren't taken for doubles" {
  expect cleaned(:clamshells).doubles.is_empty() and cleaned(:orange_peel).doubles.is_empty()
  expect cuts(:orange_peel, 0) == 0
}
