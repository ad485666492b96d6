import ../obstacle { Obstacle }
import ../row/pile_ups { shortest_run }
import ../state/planning
import ../state/studio

// The numbers that a quilter judges a path by. They stay in sight at every stage.
pub view Figures() {
  live summary = planning.summary
  live size =
    "{studio.units.show(planning.extent.width())} × {studio.units.show(planning.extent.height())}"

  if planning.outcome.sewing is :blocked(obstacle) {
    <p class="figures obstacle" role="status">{reason(obstacle)}</p>
  } else {
    <dl class="figures">
      <div class="lead"><dt>"Thread cuts"</dt><dd>{@summary.cuts.with_commas()}</dd></div>
      <div><dt>"Stitches"</dt><dd>{@summary.stitches.with_commas()}</dd></div>
      <div class="total"><dt>"Sewn in all"</dt><dd>{studio.units.show(@summary.sewn)}</dd></div>
      <div><dt>"Retraced"</dt><dd>{studio.units.show(@summary.retraced)}</dd></div>
      <div><dt>"Size"</dt><dd>{@size}</dd></div>
    </dl>
  }
}

fn reason(obstacle: Obstacle) -> Text {
  match obstacle {
    :too_dense => "These lines are too dense to quilt. Erase some, or start from a simpler drawing."
    :blank => "There's nothing to sew yet. Draw a line, or choose a sample."
    :too_many_stitches =>
      "That would take too many stitches. Choose a smaller size or a longer stitch."
    :marks_unconnected => "No lines connect the entry and the exit. Move one at the Size stage, or draw a line to join them."
    :marks_too_close => "The entry and the exit are too close. At the Size stage, move them more than a quarter of the motif's width apart."
    :pile_up => "Two repeats would run together for {studio.units.show(shortest_run)} or more, which piles up thread. The Size stage marks where."
    :too_many_stitches_in_row =>
      "That would take too many stitches. Choose a shorter row or a longer stitch."
  }
}
