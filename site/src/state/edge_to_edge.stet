// The stages of planning a row.
import ../obstacle { Obstacle }
import ../row/layout { RowLayout }
import ../row/motif { Motif }
import ./linework
import ./outcome { Outcome, Sewing }
import ./studio

type Attempt = laid_out(RowLayout) | blocked(Obstacle)

live attempt = lay_out(linework.motif)

pub live row: read RowLayout? = if @attempt is :laid_out(row) { row } else { none }

pub live outcome = match @attempt {
  :blocked(obstacle) => Outcome { sewing: :blocked(obstacle) }
  :laid_out(row) => Outcome {
    sewing: sew(row),
    extent: row.extent(),
    enlargement: row.enlargement(),
    repeats: row.repeats.fit.count,
  }
}

fn lay_out(motif: read Motif?) -> Attempt {
  drawn = motif else return :blocked(:blank)
  laid_out = RowLayout(drawn, studio.area, studio.row_length, studio.row_height) catch obstacle {
    return :blocked(obstacle)
  }

  :laid_out(laid_out)
}

fn sew(row: RowLayout) -> Sewing {
  plan = row.plan(studio.allowance, studio.order, studio.stitch) catch obstacle {
    return :blocked(obstacle)
  }

  :planned(whole: plan.whole, one_repeat: plan.one_repeat())
}
