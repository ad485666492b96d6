// Cleaning, for the tests that begin with a drawing.
import ../clean/clean { clean }
import ../geometry/stroke { Stroke }
import ../settings { Settings }

// A fresh page has these.
pub const usual = Settings {}

pub fn cleaned(
  drawing: [Stroke],
  gap: Int = usual.gap,
  doubling: Int = usual.doubling,
) -> List<Stroke> {
  clean(drawing, gap, doubling)?.strokes else panic("the drawing isn't dense")
}
