// The Export stage's panel.
import browser
import icons { Icon }
import ../output/files { Format }
import ../output/pattern { most_sheets }
import ../state/planning
import ../state/studio
import ./portion
import ./printout

pub view ExportPanel() {
  <hgroup>
    <h2>"Take it to the frame"</h2>
    <p>"Trace it on your machine with the needle up before you sew it on a quilt."</p>
  </hgroup>
  if planning.outcome.one_repeat() is not none { <PortionSwitch/> }
  <div class="exports">
    <h3>"Stitch points"</h3>
    for format in Format.all {
      <div class="format">
        <button
          aria-label="Download {format.label}"
          disabled={planning.outcome.plan() is none}
          on.click={download(format)}
        >
          <Icon name={icons.download}/>{format.label}
        </button>
        <small>{format.purpose}</small>
      </div>
    }
  </div>
  <div class="exports">
    <h3>"Tracing pattern"</h3>
    <button class="primary" disabled={not printout.can_print} on.click={Window.print()}>
      <Icon name={icons.printer}/>"Print the pattern"
    </button>
    if printout.can_print {
      <small>
        "It takes {printout.tiling.count().with_noun("sheet", "sheets")} of Letter or A4. "
        "Print at 100%, and check the ruler at the top."
      </small>
    } else if planning.outcome.plan() is not none {
      <small>
        "It would take over {most_sheets} sheets. Have the SVG printed on a roll instead."
      </small>
    }
    if printout.guide is some(guide) {
      <LeftOut count={guide.signs_left_out} one="number was" many="numbers were"/>
      <LeftOut count={guide.labels_left_out} one="Start label was" many="Start labels were"/>
    }
  </div>
}

view PortionSwitch() {
  <div class="exports">
    <div class="segmented" role="group" aria-label="What to export">
      <button aria-pressed={not portion.is_one_repeat} on.click={portion.choose(one_repeat: false)}>
        "Whole row"
      </button>
      <button aria-pressed={portion.is_one_repeat} on.click={portion.choose(one_repeat: true)}>
        "One repeat"
      </button>
    </div>
    if portion.is_one_repeat {
      <small>
        "The first repeat alone is {portion.summary.stitches.with_noun("stitch", "stitches")}, and "
        "stays where it lies in the row."
      </small>
    } else {
      <small>"If your machine repeats a design itself, it needs only one."</small>
    }
  </div>
}

view LeftOut(count: Int, one: Str, many: Str) {
  if count > 0 {
    <small>"{count.with_noun(one, many)} left out for lack of room."</small>
  }
}

fn download(format: Format) {
  plan = portion.plan else return
  name = if portion.is_one_repeat { "onethread-repeat" } else { "onethread" }
  Files.download(
    File([format.write(plan, studio.units)], "{name}-{studio.units.symbol}.{format.name}")
  )
}
