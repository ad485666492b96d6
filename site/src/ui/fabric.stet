// Draws a plan as thread on cloth.
import ../geometry/bounds { Bounds }
import ../geometry/point { Point }
import ../output/paths
import ../rules/design { Area }
import ../rules/plan { Plan, Step }

// An SVG's viewBox.
pub data Frame { x: Int, y: Int, width: Int, height: Int }

// The box with some eighths more for a margin, made up to the sheet's proportions or to others.
pub fn frame_round(box: Bounds, across: Int = 4, down: Int = 3, eighths: Int = 1) -> Frame {
  width = max(max(box.width(), box.height() * across / down) * (8 + eighths) / 8, 1000)
  height = width * down / across
  Frame {
    x: (box.left + box.right - width) / 2,
    y: (box.top + box.bottom - height) / 2,
    width,
    height,
  }
}

// Lines are drawn in multiples of this, so that they look the same for a design of any size.
pub fn Frame.hair(self) -> Int { max(@width / 900, 1) }

pub view Cloth(frame: Frame, label: Str, children: view()) {
  <svg
    class="cloth"
    viewBox="{frame.x} {frame.y} {frame.width} {frame.height}"
    role="img"
    aria-label={label}
  >
    children()
  </svg>
}

pub view Reach(area: Area, hair: Int) {
  <rect
    class="reach"
    width={area.width}
    height={area.height}
    stroke-width={2 * hair}
    stroke-dasharray="{8 * hair} {8 * hair}"
  />
}

// The thread that has been sewn after `done` of the plan's moves.
pub view Thread(plan: Plan, done: Int, hair: Int, is_marked: Bool = true) {
  live steps = plan.steps[..min(done + 1, plan.steps.size)]
  live stitches = paths.of_moves(@steps, :stitch)

  // Wide, faint lines make the hollow that the thread pulls in the batting.
  for width in [22, 14, 7] {
    <path class="hollow" d={@stitches} stroke-width={width * hair}/>
  }
  <path class="stitches" d={@stitches} stroke-width={2 * hair}/>
  if is_marked {
    <path class="retraces" d={paths.of_moves(@steps, :retrace)} stroke-width={3 * hair}/>

    // Any closer, and the holes would hide the thread.
    if plan.longest > 3 * hair {
      <path class="holes" d={paths.dots(@steps.map(step => step.to))} stroke-width={hair * 3 / 2}/>
    }
    <Jumps steps={@steps} hair={hair}/>
  }
}

view Jumps(steps: [Step], hair: Int) {
  live landings: List<Point> = steps.filter(step => step.move is :jump).map(step => step.to)

  <path
    class="jumps"
    d={paths.of_moves(steps, :jump)}
    stroke-width={2 * hair}
    stroke-dasharray="{4 * hair} {6 * hair}"
  />
  <path class="starts" d={paths.dots(@landings)} stroke-width={11 * hair}/>
}
