// The Sew stage's controls: how much to retrace, in what order, and with what stitch.
import ../allowances
import ../geometry/point { inch }
import ../output/files { threads_of }
import ../route/order { Order }
import ../settings { Settings }
import ../state/planning
import ../state/studio
import ./fields { LengthField }

pub view SewingPanel() {
  <hgroup>
    <h2>"Plan the sewing"</h2>
    <p>"Going back over a line lets the needle carry on where it would have had to stop."</p>
  </hgroup>
  <Allowance/>
  <label>
    "Sewing order"
    <select
      aria-label="Sewing order"
      value={studio.chosen.order}
      on.change={studio.choose(Settings { ..studio.chosen, order: value })}
    >
      for order in Order.all { <option value={order.name}>{order.label}</option> }
    </select>
    <small>"It decides which thread goes next, and where each begins."</small>
  </label>
  <LengthField field={:stitch} hint="That's at least {inch / studio.chosen.stitch} to the inch."/>
  if not studio.is_row { <GoingBack/> }
}

view GoingBack() {
  live stranded = if studio.chosen.goes_back and planning.outcome.plan() is some(plan) {
    threads_of(plan).count(thread => thread.first() != thread.last())
  } else {
    0
  }

  <label>
    <input
      type="checkbox"
      checked={studio.chosen.goes_back}
      on.change={studio.choose(Settings { ..studio.chosen, goes_back: checked })}
    />
    "End where it began"
  </label>
  if @stranded > 0 {
    <p class="alert warning" role="status">
      "{@stranded.with_noun("thread", "threads")} can't go back without sewing a line a third time. "
      "With retracing at Never or Any length, they all can."
    </p>
  }
}

// The bars over the slider show the cuts that each of its positions would leave.
view Allowance() {
  live offered = allowances.offered(studio.units, studio.chosen.allowance)
  live position: Int = @offered.find(studio.chosen.allowance) else 0
  live cuts = @offered.map(allowance => planning.cuts(allowance))
  live wording = match studio.chosen.allowance {
    none => "Any length"
    some(0) => "Never"
    some(length) => "Up to {studio.units.show(length)}"
  }

  fn slide_to(position: Int) {
    studio.choose(Settings { ..studio.chosen, allowance: @offered[position] })
  }

  <div class="slider">
    <div><label for="allowance">"Retrace to save a cut"</label><output>{@wording}</output></div>
    <div class="bars" aria-hidden="true">
      for i, count in @cuts key i {
        <div role="presentation" class.chosen={i == @position} on.click={slide_to(i)}>
          <span>
            if i == 0 or count != @cuts[i - 1] or i == @position { "{count}" }
          </span>
          <i style.height="{count * 100 / max(@cuts[0], 1) * 3 / 4}%"></i>
        </div>
      }
    </div>
    <input
      id="allowance"
      type="range"
      min="0"
      max={@offered.size - 1}
      aria-valuetext={@wording}
      value={@position}
      on.input={slide_to(value)}
    />
    <small>"The bars show the cuts that are left."</small>
    <p class="trade">{trade(@cuts[0], @cuts[@position], planning.cuts(none), planning.repeats)}</p>
  </div>
}

fn trade(without: Int, left: Int, fewest: Int, repeats: Int) -> Text {
  saved = if without == fewest {
    "Retracing can't save any cuts here."
  } else {
    "This saves {without - left} of {without.with_noun("cut", "cuts")}."
  }

  if fewest == 0 { return saved }
  "{saved} The drawing has {fewest / repeats + 1} parts that don't touch, so join them to save more."
}
