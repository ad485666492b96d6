// The Clean stage, which shows each repair and lets the quilter say how bold they may be.
import extra/zoomable { Zoomable }
import ../clean/clean { Cleaned }
import ../output/paths
import ../settings { Settings, finest, widest_doubling, widest_gap }
import ../sheet/sketch { sheet_height, sheet_width }
import ../state/linework
import ../state/planning
import ../state/studio

live repairs = linework.cleaned else Cleaned {}

pub view CleaningPanel() {
  <hgroup>
    <h2>"Tidy the lines"</h2>
    <p>"Lines that meet can share a thread. Your drawing itself isn't changed."</p>
  </hgroup>
  <Tolerance
    id="gap"
    label="Close gaps"
    length={studio.chosen.gap}
    most={widest_gap}
    on.set={studio.choose(Settings { ..studio.chosen, gap: value })}
  >
    "{@repairs.bridges.size.with_noun("gap", "gaps")} closed, and "
    "{@repairs.overshoots.size.with_noun("overshoot", "overshoots")} trimmed."
  </Tolerance>
  <Tolerance
    id="doubling"
    label="Remove doubled lines"
    length={studio.chosen.doubling}
    most={widest_doubling}
    on.set={studio.choose(Settings { ..studio.chosen, doubling: value })}
  >
    "{@repairs.doubles.size.with_noun("doubled line", "doubled lines")} removed."
  </Tolerance>
  <p class="muted">"If a detail goes missing, move these to the left."</p>
}

view Tolerance(id: HtmlName, label: Str, length: Int, most: Int, on.set: Int, children: view()) {
  // Cleaning is done on the sheet, but the quilter thinks in lengths on the quilt.
  live on_quilt = (F64(length) * planning.enlargement).round().to_int_clamped()
  live wording = "Within {studio.units.show(@on_quilt)}"

  <div class="slider">
    <div><label for={id}>{label}</label><output>{@wording}</output></div>
    <input
      id={id}
      type="range"
      min={finest}
      max={most}
      step={finest}
      aria-valuetext={@wording}
      value={length}
      on.input={on.set(value)}
    />
    <small>children()</small>
  </div>
}

pub view Repairs() {
  <div class="board">
    <Zoomable label="Repairs" most={16.0}>
      <svg
        class="paper repairs"
        viewBox="0 0 {sheet_width} {sheet_height}"
        role="img"
        aria-label="The cleaned drawing"
      >
        <path class="gaps" d={paths.dots(@repairs.bridges.map(bridge => bridge[0].end()))}/>
        <path class="overshoots" d={paths.dots(@repairs.overshoots.map(it => it.start()))}/>
        <path class="doubles" d={paths.of_strokes(@repairs.doubles)}/>
        <path class="removed" d={paths.of_strokes(@repairs.doubles + @repairs.overshoots)}/>
        <path class="kept" d={paths.of_strokes(@repairs.strokes)}/>
        <path class="added" d={paths.of_strokes(@repairs.bridges.flat_map(it => copy it))}/>
      </svg>
    </Zoomable>
  </div>
  <ul class="legend on-paper">
    <li class="kept">"Will be sewn"</li>
    <li class="gaps">"Gap closed"</li>
    <li class="overshoots">"Overshoot trimmed"</li>
    <li class="doubles">"Double removed"</li>
  </ul>
}
