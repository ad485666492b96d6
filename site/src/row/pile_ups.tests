import random
import ../helpers/lines { at, line }

// The motif has a base of 4 inches between its marks, and is sewn at the size that it's drawn.
const marks = Marks { entry: at(0, 50_000), exit: at(40_000, 50_000) }

fn offsets(strokes: [Stroke], count: Int = 5) -> List<Int> {
  pile_ups([line([(0, 50_000), (40_000, 50_000)])] + strokes, marks, Fit { count, pitch: 40_000 })
    .map(pile_up => pile_up.offset)
}

// Two uprights, which are `gap` apart where the repeats meet.
fn posts(height: Int, gap: Int) -> List<Stroke> {
  [line([(0, 0), (0, height)]), line([(40_000 - gap, 0), (40_000 - gap, height)])]
}

test "lines pile up if they're within a hundredth of an inch for an inch" {
  (height, gap, does_pile_up) =
    each((10_000, 0, true), (9999, 0, false), (10_000, 99, true), (30_000, 101, false))
  expect offsets(posts(height, gap)) == if does_pile_up { [-1, 1] } else { [] }
  expect offsets(posts(height, gap), count: 1) == []
}

test "those are lengths on the quilt" {
  expect pile_ups(posts(5000, 49), marks, Fit { count: 2, pitch: 80_000 }).size == 2
  expect pile_ups(posts(5000, 51), marks, Fit { count: 2, pitch: 80_000 }).is_empty()
  expect pile_ups(posts(19_000, 0), marks, Fit { count: 2, pitch: 20_000 }).is_empty()
}

fn at_both_marks(lines: [List<(Int, Int)>]) -> List<Stroke> {
  [0, 40_000].flat_map(shift => lines.map(points => line(points.map(((x, y)) => (x + shift, y)))))
}

test "a stretch goes on round corners and rings, but not over a break or up every branch" {
  zigzag: List<List<(Int, Int)>> = [
    [(0, 0), (3000, 4000)],
    [(0, 8000), (3000, 4000)],
    [(0, 8000), (300, 8400)],
  ]
  expect offsets(at_both_marks(zigzag)) == [-1, 1]
  expect offsets(at_both_marks([[(0, 0), (3000, 0), (3000, 3000), (0, 3000), (0, 0)]])) == [-1, 1]
  expect offsets(at_both_marks([[(0, 0), (0, 9000)], [(0, 9500), (0, 18_000)]])) == []
  star =
    [(0, 4000), (4000, 0), (8000, 4000), (4000, 8000)].map(tip => [(4000, 4000), tip].map(it => it))
  expect offsets(at_both_marks(star)) == []
}

test "a repeat can pile up on one that isn't its neighbor, if the row has that many" {
  strokes = [line([(0, 0), (0, 20_000)]), line([(120_000, 0), (120_000, 20_000)])]
  expect offsets(strokes, count: 4) == [-3, 3] and offsets(strokes, count: 3) == []
}

test "lines that cross are fine, unless the angle is very narrow" {
  (lean, does_pile_up) = each((900, false), (700, true))
  strokes = [
    line([(1000, 0), (1000, 40_000)]),
    line([(41_000 - lean / 2, 0), (41_000 + lean / 2, 40_000)]),
  ]
  expect offsets(strokes) == if does_pile_up { [-1, 1] } else { [] }
}

test "just the stretch is marked" {
  strokes = [line([(0, 0), (0, 40_000)]), line([(40_000, 10_000), (40_000, 30_000)])]
  expect pile_ups(strokes, marks, Fit { count: 2, pitch: 40_000 }) == [
    PileUp { offset: -1, lines: [Segment { from: at(0, 9900), to: at(0, 30_100) }] },
    PileUp { offset: 1, lines: [Segment { from: at(40_000, 10_000), to: at(40_000, 30_000) }] },
  ]
}

fn any_segment(edit dice: random.Rng) -> Segment {
  Segment {
    from: at(dice.below(6000), dice.below(6000)),
    to: at(dice.below(6000), dice.below(6000)),
  }
}

test "the parts that are found are those that measure as near, point by point" {
  for seed in 0..100 {
    var dice = random.new(seed)
    others = List.filled_by(4, _ => any_segment(edit dice))
    (segment, shift, reach) = (any_segment(edit dice), dice.below(3000), F64(10 + dice.below(900)))
    parts = parts_near(segment, Grid(others), vec2(F64(shift), 0.0), reach)
    shifted = others.map(it => Segment { from: it.from.moved(shift), to: it.to.moved(shift) })
    for piece in segment.pieces(40.0) {
      if shifted.any(it => it.distance_to(piece.to) < reach - 2.0) {
        expect parts.any(part => part.distance_to(piece.to) < 3.0)
      } else if shifted.all(it => it.distance_to(piece.to) > reach + 4.0) {
        expect parts.all(part => part.distance_to(piece.to) > 1.0)
      }
    }
  }
}
