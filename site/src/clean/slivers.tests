import ../helpers/lines { line }

const straight = line([(0, 0), (2000, 0)])
const bent = line([(2000, 0), (1000, 300), (0, 0)])
const stem = line([(0, 0), (0, 5000)])

test "of two strokes that part and meet again, the longer goes if it keeps within the tolerance" {
  strokes = [bent, stem, straight]
  expect remove_slivers(strokes, 300) == Undoubled { kept: [stem, straight], removed: [bent] }
  expect remove_slivers(strokes, 299).kept == strokes
}

test "it stays if removing it would cost a cut, unless it's over five tolerances long" {
  strokes = [bent, stem, straight, line([(0, 0), (5000, 5000)])]
  expect remove_slivers(strokes, 420).kept == strokes
  expect remove_slivers(strokes, 400).removed == [bent]
}

test "a stroke that ends elsewhere stays, since it joins something else" {
  strokes = [straight, stem, line([(0, 0), (2000, 100)])]
  expect remove_slivers(strokes, 300).kept == strokes
}
