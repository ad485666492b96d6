// The Size stage: how large to sew the design, and how far the machine can reach.
import ../geometry/bounds { Bounds }
import ../geometry/point { farthest, inch }
import ../settings { Arrangement, Settings }
import ../state/one_motif
import ../state/planning
import ../state/studio
import ./fabric { Cloth, Reach, Thread, frame_round }
import ./fields { LengthField }
import ./repeating { RowFields }

live area = studio.chosen.area

live is_shrunk = not one_motif.layout.design.strokes.is_empty()
  and planning.extent.longer_side() < studio.chosen.size

fn set_size(size: Int) { studio.choose(Settings { ..studio.chosen, size }) }

pub view SizingPanel() {
  <hgroup>
    <h2>"Fit it to your machine"</h2>
    <p>"The design is centered in the working area, and never goes outside it."</p>
  </hgroup>
  <div class="segmented" role="group" aria-label="Arrangement">
    for arrangement in Arrangement.all {
      <button
        aria-pressed={arrangement == studio.chosen.arrangement}
        on.click={studio.choose(Settings { ..studio.chosen, arrangement })}
      >
        {arrangement.label}
      </button>
    }
  </div>
  if studio.is_row { <RowFields/> } else { <SizeField/> }
  <fieldset class="pair">
    <legend>"Working area"</legend>
    <LengthField field={:width} hint="Along the frame"/>
    <LengthField field={:depth} hint="Front to back"/>
  </fieldset>
  <p class="muted">
    "Measure where the needle can really go. That's less than the machine's throat."
  </p>
}

view SizeField() {
  <LengthField field={:size}/>
  if @is_shrunk {
    <p class="alert warning" role="status">
      "That doesn't fit, so it will be sewn at {studio.units.show(planning.extent.longer_side())}."
    </p>
  }
}

pub view WorkingArea() {
  live frame = frame_round(Bounds { left: 0, top: 0, right: @area.width, bottom: @area.height })
  live hair = @frame.hair()

  <div class="board">
    <Cloth frame={@frame} label="The design in the working area">
      <Reach area={@area} hair={@hair}/>
      <text x={@area.width / 2} y={-12 * @hair} font-size={17 * @hair}>
        "Working area: {studio.units.show(@area.width)} × {studio.units.show(@area.height)}"
      </text>
      if planning.outcome.plan() is some(plan) {
        <Thread plan={plan} done={plan.steps.size} hair={@hair} is_marked={false}/>
      }
    </Cloth>
  </div>
  <SizeSlider/>
}

// It moves by quarter inches or by 5 millimeters, up to the largest that any design could be.
view SizeSlider() {
  live notch = if studio.units is :inches { 0.25 } else { 5.0 }

  fn notches_in(length: Int) -> F64 { studio.units.amount(length).round_to(2) / @notch }

  <label class="transport">
    "Design size"
    <input
      type="range"
      min={notches_in(inch).ceil()}
      max={notches_in(max(@area.width, @area.height)).floor()}
      aria-valuetext={studio.units.show(studio.chosen.size)}
      value={notches_in(studio.chosen.size).round()}
      on.input={set_size(studio.units.length(value * @notch).clamp(inch, farthest))}
    />
  </label>
}
