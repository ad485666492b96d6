import ../state/studio

// The numbers that a quilter judges a path by. They stay in sight at every stage.
pub view Figures() {
  live summary = studio.summary
  live size =
    "{studio.units.show(studio.extent.width())} × {studio.units.show(studio.extent.height())}"

  if studio.plan is none {
    <p class="figures obstacle" role="status">{studio.obstacle}</p>
  } else {
    <dl class="figures">
      <div class="lead"><dt>"Thread cuts"</dt><dd>{@summary.cuts.with_commas()}</dd></div>
      <div><dt>"Stitches"</dt><dd>{@summary.stitches.with_commas()}</dd></div>
      <div class="total"><dt>"Sewn in all"</dt><dd>{studio.units.show(@summary.sewn)}</dd></div>
      <div><dt>"Retraced"</dt><dd>{studio.units.show(@summary.retraced)}</dd></div>
      <div><dt>"Size"</dt><dd>{@size}</dd></div>
    </dl>
  }
}
