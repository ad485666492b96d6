// The preview, which can be played or scrubbed through one move at a time.
import icons { Icon }
import extra/zoomable { Zoomable }
import ../geometry/point { Point }
import ../output/paths
import ../rules/plan { Plan }
import ../state/planning
import ./fabric { Cloth, Thread, frame_round }

// A large design is played faster than this, so that it takes no more than half a minute.
const moves_a_second = 120.0
const longest_showing = 30.0

// How many moves have been made. It's none for all of them, however many there are.
var paused_at: Int? = none
var is_playing = false

live moves = max((planning.outcome.plan()?.steps.size else 0) - 1, 0)
live done = min(@paused_at else @moves, @moves)

pub fn play_from_start() { (@paused_at, @is_playing) = (0, true) }

pub fn show_all() { (@paused_at, @is_playing) = (none, false) }

pub fn play_or_pause() {
  if @done == @moves { play_from_start() } else { @is_playing = not @is_playing }
}

fn scrub_to(done: Int) { (@paused_at, @is_playing) = (done, false) }

// A place in one plan means nothing in another.
task follow_plan {
  restart on planning.outcome.plan()

  show_all()
}

task play {
  run while @is_playing

  var last_frame = await Window.next_frame(), position = F64(@done)
  while @done < @moves {
    now = await Window.next_frame()

    // A hidden tab gets no frames, so a long gap counts as a short one.
    seconds = min(now - last_frame, 250.0) / 1000.0
    position += seconds * max(moves_a_second, F64(@moves) / longest_showing)
    (last_frame, @paused_at) = (now, position.to_int_clamped())
  }

  show_all()
}

pub view Preview() {
  live frame = frame_round(planning.extent)

  <div class="board">
    <Zoomable label="Stitch preview" most={16.0}>
      <Cloth frame={@frame} label="The stitching">
        if planning.outcome.plan() is some(plan) {
          if @done < @moves { <Unsewn plan={plan} hair={@frame.hair()}/> }
          <Thread plan={plan} done={@done} hair={@frame.hair()}/>
          <Needle at={plan.steps[@done].to} hair={@frame.hair()}/>
        }
      </Cloth>
    </Zoomable>
  </div>
  if planning.outcome.plan() is some(plan) { <Transport plan={plan}/> }
}

view Unsewn(plan: Plan, hair: Int) {
  <path class="unsewn" d={paths.of_strokes(plan.design.strokes)} stroke-width={hair}/>
}

view Needle(at: Point, hair: Int) {
  <circle class="needle" cx={at.x} cy={at.y} r={11 * hair} stroke-width={2 * hair}/>
}

view Transport(plan: Plan) {
  <div class="transport">
    <button
      class="primary icon"
      aria-label={if @is_playing { "Pause" } else { "Play" }}
      on.click={play_or_pause()}
    >
      if @is_playing { <Icon name={icons.pause}/> } else { <Icon name={icons.play}/> }
    </button>
    <input
      type="range"
      aria-label="Needle position"
      aria-valuetext={progress(plan, @done)}
      min="0"
      max={@moves}
      value={@done}
      on.input={scrub_to(value)}
    />
    <span class="progress">{progress(plan, @done)}</span>
  </div>
  <ul class="legend on-cloth">
    <li class="stitches">"Sewn once"</li>
    <li class="retraces">"Retraced"</li>
    <li class="jumps">"Jump"</li>
    <li class="starts">"Thread starts"</li>
  </ul>
}

fn progress(plan: Plan, done: Int) -> Text {
  jumps = plan.steps[..done + 1].count(step => step.move is :jump)
  if done == 0 { return "At the start" }
  if plan.steps[done].move is :jump { return "Jump {jumps - 1} of {planning.summary.cuts}" }
  "Stitch {(done + 1 - jumps).with_commas()} of {planning.summary.stitches.with_commas()}"
}
