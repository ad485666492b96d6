import ./geometry/helpers { line }

// A T that's 8 inches wide, with a stem of 2.
fn tee() -> Layout {
  strokes = [line([(0, 0), (40, 0)]), line([(40, 0), (80, 0)]), line([(40, 0), (40, 20)])]
  Layout(strokes, Area { width: 2_000_000, height: 100_000 }, 80_000)
}

fn summary_of(layout: Layout, allowance: Size?) -> Summary {
  summarize(layout.plan(allowance, :left_to_right, 3000) else panic("it's a small design"))
}

test "a T needs a cut, unless its stem may be retraced" {
  expect summary_of(tee(), 19_999) == Summary { stitches: 35, cuts: 1, sewn: 100_000, retraced: 0 }
  for allowance in [some(20_000), none] {
    expect summary_of(tee(), allowance)
      == Summary { stitches: 42, cuts: 0, sewn: 120_000, retraced: 20_000 }
  }
}

test "a design with too many stitches has no plan" {
  lines = List.filled_by(11, i => line([(0, i), (1000, i)]))
  layout = Layout(lines, Area { width: 2_000_000, height: 100_000 }, 2_000_000)
  expect layout.plan(none, :left_to_right, 200) is none
}
