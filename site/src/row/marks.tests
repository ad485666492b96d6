import random
import ../helpers/lines { at, furthest_stray, line }
import ../helpers/tangles { tangle }

fn marks(entry: (Int, Int), exit: (Int, Int)) -> Marks {
  Marks { entry: at(entry.0, entry.1), exit: at(exit.0, exit.1) }
}

fn sides(corners: [(Int, Int)]) -> List<Stroke> {
  List.filled_by(corners.size - 1, i => line(corners[i..i + 2]))
}

test "the marks begin at the ends that are furthest across, less their difference in height" {
  expect first_marks(sides([(700, 0), (400, 400), (0, 400)])) == marks((0, 400), (400, 400))
  expect first_marks(sides([(900, 0), (400, 400), (0, 400)])) == marks((0, 400), (900, 0))
  expect first_marks([line([(5, 0), (5, 900)])]) == marks((5, 900), (5, 0))
  expect first_marks([]) is none
}

test "the lowest pair wins a tie, even one that rounding has tipped" {
  (top, is_tie) = each((400, true), (401, true), (410, false))
  expect first_marks(sides([(0, 0), (top, 0), (400, 400), (0, 400), (0, 0)]))
    == if is_tie { marks((0, 400), (400, 400)) } else { marks((0, 0), (top, 0)) }
}

test "ends that no lines connect aren't a pair" {
  strokes = [line([(0, 0), (100, 0)]), line([(700, 0), (900, 0)])]
  expect first_marks(strokes) == marks((700, 0), (900, 0))
  expect are_connected(strokes, marks((900, 0), (700, 0)))
  expect not are_connected(strokes, marks((0, 0), (900, 0)))
}

test "with only loops, they're at the sides of the widest, and as level and low as can be" {
  tall = line([(50, 0), (100, 900), (0, 900), (50, 0)])
  wide = line([
    (400, 0), (600, 100), (600, 300), (400, 500), (200, 400), (200, 300), (200, 100), (400, 0),
  ])
  expect first_marks([tall, wide]) == marks((200, 300), (600, 300))
}

test "no other connected pair is better, or as good and lower" {
  for seed in 0..200 {
    var dice = random.new(seed)
    strokes = tangle(edit dice, 1 + dice.below(12), 5)
    ends = strokes.flat_map(stroke => [stroke.start(), stroke.end()])
    pairs = ends
      .flat_map(entry => ends.map(exit => Marks { entry, exit }))
      .filter(pair => pair.entry != pair.exit and are_connected(strokes, pair))
    best = pairs.map(standing).max() else continue
    chosen = first_marks(strokes) else panic("there are lines")
    expect pairs.has(chosen) and standing(chosen) == best and chosen.entry.x <= chosen.exit.x
  }
}

fn standing(pair: Marks) -> (Int, Int) {
  (a, b) = (pair.entry, pair.exit)
  ((a.x - b.x).abs() - (a.y - b.y).abs(), a.y + b.y)
}

test "a mark goes to the nearest point on a line, and snaps to an end that's near that" {
  strokes = sides([(0, 0), (1000, 0), (1000, 1000)])
  expect on_line(strokes, at(500, 300), 100) == at(500, 0)
  expect on_line(strokes, at(5000, 850), 100) == at(1000, 850)
  expect on_line(strokes, at(5000, 950), 100) == at(1000, 1000)
  expect on_line([], at(0, 0), 100) is none
}

test "a mark splits its stroke, unless it's at an end" {
  bent = line([(0, 0), (100, 0), (100, 100)])
  expect split_at([bent], at(40, 0))
    == [line([(0, 0), (40, 0)]), line([(40, 0), (100, 0), (100, 100)])]
  expect split_at([bent], at(100, 0)) == sides([(0, 0), (100, 0), (100, 100)])
  expect split_at([bent], at(100, 100)) == [bent]
}

test "splitting changes no line" (x: u16, y: u16, seed: u8) {
  var dice = random.new(seed)
  strokes = tangle(edit dice, 4, 9)
  mark = on_line(strokes, at(x % 9000, y % 9000), 0) else panic("there are lines")
  split = split_at(strokes, mark)
  expect split.any(stroke => stroke.start() == mark or stroke.end() == mark)
  expect furthest_stray(split, strokes) < 3.0 and furthest_stray(strokes, split) < 3.0
}
