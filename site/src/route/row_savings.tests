import random
import ../helpers/lines { line }
import ../helpers/tangles { course_in, tangle }

test "a stem costs its length for each cut, since it's retraced in every repeat" {
  tee = Network([line([(0, 0), (30, 0)]), line([(30, 0), (60, 0)]), line([(30, 0), (30, 40)])])
  savings = RowSavings(tee, Course { entry: 0, exit: 2, count: 10 })
  expect savings.best(tee, 39)
    == Retracing { is_retraced: [false, false, false], length: 0, cuts: 10 }
  expect savings.best(tee, 40)
    == Retracing { is_retraced: [false, false, true], length: 400, cuts: 0 }
}

test "a ring's second thread is one cut, and saving it costs half of every ring" {
  ring = Network([line([(0, 40), (30, 0), (60, 40)]), line([(0, 40), (30, 80), (60, 40)])])
  savings = RowSavings(ring, Course { entry: 0, exit: 1, count: 15 })
  expect [0, 1499, 1500, Int.max_value()].map(it => savings.best(ring, it).cuts) == [1, 1, 0, 0]
}

// This lays out the whole row, with each exit as the next entry, and counts its loose ends.
fn cuts_with(network: Network, course: Course, is_retraced: [Bool]) -> Int {
  var degrees = Map<(Int, Size), Int>()
  for repeat in 0..course.count {
    for node, exits in network.exits {
      place = if node == course.exit { (repeat + 1, course.entry) } else { (repeat, node) }
      degrees.get_or_insert(place, 0) += exits.sum(it => if is_retraced[it.stroke] { 2 } else { 1 })
    }
  }

  degrees.get_or_insert((0, course.entry), 0) -= 1
  degrees.get_or_insert((course.count, course.entry), 0) -= 1
  rings = network.islands().count(island => {
    not island.has(course.entry) and island.all(node => (degrees.get((0, node)) else 0) % 2 == 0)
  })

  degrees.count((_, degree) => degree % 2 == 1) / 2 + rings * course.count
}

fn length_of(network: Network, course: Course, is_retraced: [Bool]) -> Int {
  course.count
    * List
      .filled_by(is_retraced.size, i => if is_retraced[i] { network.lengths[i] } else { 0 })
      .sum()
}

test "in a row of a small motif, no other choice of strokes is better" {
  for seed in 0..400 {
    var dice = random.new(seed)
    network = Network(tangle(edit dice, 1 + dice.below(7), 3))
    course = course_in(network, edit dice) else continue
    (count, allowance) = (network.lengths.size, dice.below(3) * dice.below(4000))
    best = RowSavings(network, course).best(network, allowance)
    expect best.cuts == cuts_with(network, course, best.is_retraced)
    expect best.length == length_of(network, course, best.is_retraced)
    for choice in 0..1 << count {
      other = List.filled_by(count, stroke => (choice >> stroke) % 2 == 1)
      expect best.length + best.cuts * allowance
        <= length_of(network, course, other) + cuts_with(network, course, other) * allowance
    }
  }
}

test "in a row of a large one, the allowance is kept to, and enough of it leaves no cut that needn't be" {
  for seed in 0..10 {
    var dice = random.new(seed)
    network = Network(tangle(edit dice, 300, 15))
    course = course_in(network, edit dice) else continue
    savings = RowSavings(network, course)
    expect savings.best(network, Int.max_value()).cuts
      == (network.islands().size - 1) * course.count
    without = savings.best(network, 0)
    expect without.length == 0
    for allowance in [2000, 5000, 9000, 1_000_000] {
      best = savings.best(network, allowance)
      expect best.cuts == cuts_with(network, course, best.is_retraced)
      expect best.length <= (without.cuts - best.cuts) * allowance
    }
  }
}
