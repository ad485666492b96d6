// The Draw stage's panel: ways to start, and a glimpse of the result.
import icons { Icon }
import uploads
import ../output/paths
import ../sheet/samples { Sample }
import ../sheet/sketch { sheet_height, sheet_width }
import ../state/planning
import ../state/studio
import ../state/work
import ./fabric { Cloth, Thread, frame_round }
import ./importing

pub view DrawingPanel(on.watch) {
  <hgroup>
    <h2>"Draw it in any order"</h2>
    <p>"Onethread joins your strokes into one path that a longarm can sew without stopping."</p>
  </hgroup>
  if planning.outcome.plan() is some(plan) {
    frame = frame_round(planning.extent)
    <button class="plain glimpse" aria-label="Watch it sewn" on.click={on.watch()}>
      <Cloth frame={frame} label="The drawing, quilted">
        <Thread plan={plan} done={plan.steps.size} hair={frame.hair() * 3 / 2} is_marked={false}/>
      </Cloth>
      <span><Icon name={icons.play}/>"Watch it sewn"</span>
    </button>
  }
  <div class="opener">
    <uploads.FileButton
      accept="image/*,.svg"
      multiple={false}
      aria-busy={importing.open_file.running}
      on.files={for file in value { importing.open_file(file) }}
    >
      <Icon name={icons.image_up}/>"Open line art"
    </uploads.FileButton>
    <small>"Or paste or drop an SVG, a scan or a photo."</small>
  </div>
  <div class="samples" role="group" aria-label="Samples">
    for sample in Sample.all { <SampleButton sample={sample}/> }
  </div>
}

view SampleButton(sample: Sample) {
  live drawing = sample.sketch()

  <button
    class="plain"
    aria-pressed={@drawing == work.drawing}
    on.click={studio.replace_drawing(@drawing)}
  >
    <svg class="paper" viewBox="0 0 {sheet_width} {sheet_height}" aria-hidden="true">
      <path d={paths.of_strokes(@drawing.strokes)}/>
    </svg>
    {sample.label}
  </button>
}
