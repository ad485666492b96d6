// The tracing pattern, as it's shown on the screen and as it's printed.
import extra/zoomable { Zoomable }
import ../geometry/point { inch }
import ../output/files { threads_of }
import ../output/paths
import ../output/pattern { Tile, Tiling, most_sheets, overlap, tile_height, tile_width }
import ../output/sign { arrows }
import ../output/signage { Signage }
import ../rules/plan { Plan }
import ../state/studio
import ./portion

// A very long path has its signs further apart, so that there aren't too many to draw.
const sign_spacing = 4 * inch
const most_spaces = 900

const how_to_follow =
  "Follow the numbers from ● to ■. Heavy lines are sewn twice, and dashed ones are jumps."

pub live tiling = Tiling(portion.extent)
pub live can_print = portion.plan is not none and @tiling.count() <= most_sheets

live spacing = max(sign_spacing, portion.summary.sewn / most_spaces)
pub live guide = portion.plan.map(plan => Signage(plan, @tiling, @spacing))

pub view PatternPreview() {
  live width = @tiling.columns * tile_width
  live height = @tiling.rows * tile_height
  live hair = max(@width, @height * 4 / 3) / 900

  <div class="board">
    <Zoomable label="Pattern preview" most={16.0}>
      <svg
        class="pattern preview"
        viewBox="{@tiling.left - 20 * @hair} {@tiling.top - 20 * @hair} {@width + 40 * @hair} {@height + 40 * @hair}"
        role="img"
        aria-label="The tracing pattern"
      >
        if portion.plan is some(plan) and @guide is some(shown) {
          for tile in @tiling.tiles() {
            <rect
              class="tile"
              x={tile.left}
              y={tile.top}
              width={tile_width}
              height={tile_height}
              stroke-width={@hair}
            />
            <text class="tile-name" x={tile.left + 8000} y={tile.top + 7000}>{tile.name}</text>
          }
          <Pattern plan={plan} shown={shown}/>
        }
      </svg>
    </Zoomable>
  </div>
  <p class="muted key">{how_to_follow}</p>
}

view Pattern(plan: Plan, shown: Signage) {
  live threads = threads_of(plan)

  <g id="pattern">
    <path class="jumps" d={paths.of_moves(plan.steps, :jump)}/>
    <path class="stitches" d={paths.of_moves(plan.steps, :stitch)}/>
    <path class="retraces" d={paths.of_moves(plan.steps, :retrace)}/>
    <path class="arrows" d={arrows(shown.signs)}/>
    for i, sign in shown.signs key i {
      <text class="sign" x={sign.number.from.x} y={sign.number.from.y}>"{i + 1}"</text>
    }
    for i, thread in @threads key i {
      (start, end) = (thread[0], thread[thread.size - 1])
      <rect class="stop" x={end.x - 700} y={end.y - 700} width="1400" height="1400"/>
      <circle class="start" cx={start.x} cy={start.y} r="600"/>
    }
    for label in shown.labels {
      <text class="thread" x={label.at().x} y={label.at().y}>{label.text}</text>
    }
  </g>
}

// These are only seen on paper. Each shows its part of the pattern that's in the preview.
pub view Sheets() {
  if @can_print {
    <div class="sheets">
      for tile in @tiling.tiles() { <Sheet tile={tile}/> }
    </div>
  }
}

view Sheet(tile: Tile) {
  live width = tile_width + 2 * overlap
  live height = tile_height + 2 * overlap

  <section>
    <header>
      <b>{tile.name}</b>
      <p>
        "{@tiling.columns} across and {@tiling.rows} down. Line the sheets up by their frames."
        <br/>
        {how_to_follow}
      </p>
      <span class="ruler" class.metric={studio.units is :millimeters}>
        if studio.units is :inches { "1 in" } else { "25 mm" }
      </span>
    </header>
    <svg
      class="pattern"
      width="{F64(@width) / F64(inch)}in"
      height="{F64(@height) / F64(inch)}in"
      viewBox="{tile.left - overlap} {tile.top - overlap} {@width} {@height}"
      aria-hidden="true"
    >
      <rect
        class="tile"
        x={tile.left}
        y={tile.top}
        width={tile_width}
        height={tile_height}
        stroke-width="100"
      />
      <use href="#pattern"/>
    </svg>
  </section>
}
