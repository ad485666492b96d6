// The Size stage's pictures for a row: the motif, with marks that can be dragged, and the whole
// row.
import vectors { vec2 }
import ../geometry/bounds
import ../geometry/point { Point }
import ../geometry/vector { nearest_point }
import ../output/paths
import ../row/marks { on_line }
import ../row/motif { Mark }
import ../state/edge_to_edge
import ../state/linework
import ../state/planning
import ../state/studio
import ./fabric { Cloth, Reach, Thread, frame_round }

// In hairs, a mark snaps to a stroke's end from this far along a line.
const snap = 14

data Drag { mark: Mark, pointer: Int, to: Point }

pub view MotifAndRow() {
  <div class="board"><MotifPicture/></div>
  <div class="board"><RowPicture/></div>
  <p class="muted key">
    "Drag the entry or the exit to any point on a line."
    if edge_to_edge.row?.pile_ups.is_empty() == false { " Thread would pile up on the red lines." }
  </p>
}

// It's shown as it was drawn, so that it doesn't turn under the pointer.
view MotifPicture() {
  var drag: Drag? = none

  live lines = linework.motif?.strokes else []
  live frame = frame_round(bounds.of(@lines), across: 2, down: 1, eighths: 2)
  live hair = @frame.hair()
  live piled = (edge_to_edge.row?.pile_ups else []).flat_map(pile_up => copy pile_up.lines)

  fn grab(mark: Mark, at: Point, event: PointerEvent) {
    if event.button == 0 and @drag is none { @drag = Drag { mark, pointer: event.id, to: at } }
  }

  fn move(event: PointerEvent) {
    if @drag is not some(drag) or drag.pointer != event.id { return }
    place = vec2(F64(@frame.x), F64(@frame.y))
      + vec2(event.x, event.y) * (F64(@frame.width) / max(event.width, 1.0))
    to = on_line(linework.strokes, nearest_point(place), snap * @hair) else return
    @drag = Drag { ..drag, to }
  }

  // Planning can be slow, so it waits until the mark is let go.
  fn lift(event: PointerEvent) {
    if @drag?.pointer != event.id { return }
    Drag { mark, to, .. } = @drag.take() else return
    if to != linework.motif?.place_of(mark) { linework.move_mark(mark, to) }
  }

  task give_up_at_escape {
    run while @drag is not none

    await Window.wait_for_key("Escape")
    @drag = none
  }

  <svg
    class="paper motif"
    viewBox="{@frame.x} {@frame.y} {@frame.width} {@frame.height}"
    role="group"
    aria-label="The motif"
    on.pointermove={move(event)}
    on.pointerup={lift(event)}
    on.pointercancel={if @drag?.pointer == event.id { @drag = none }}
  >
    <path
      class="piled"
      d={@piled.map(it => paths.through([it.from, it.to])).join("")}
      stroke-width={10 * @hair}
    />
    <path class="lines" d={paths.of_strokes(@lines)} stroke-width={2 * @hair}/>
    if linework.motif is some(motif) {
      for mark in Mark.all {
        is_held = @drag?.mark == mark
        at = if is_held and @drag is some(drag) { drag.to } else { motif.place_of(mark) }
        <g
          class="mark {mark.name}"
          class.held={is_held}
          role="img"
          aria-label={mark.label}
          on.pointerdown={grab(mark, at, event)}
          on.pointermove={}
        >
          <circle class="grip" cx={at.x} cy={at.y} r={24 * @hair}/>
          <circle class="spot" cx={at.x} cy={at.y} r={8 * @hair} stroke-width={2 * @hair}/>
          <text
            x={at.x}
            y={at.y + @hair * if mark is :entry { -27 } else { 39 }}
            font-size={19 * @hair}
            stroke-width={4 * @hair}
          >
            {mark.label}
          </text>
        </g>
      }
    }
  </svg>
}

view RowPicture() {
  live area = studio.chosen.area
  live frame = frame_round(planning.extent, across: 4, down: 1)
  live hair = @frame.hair()

  <Cloth frame={@frame} label="The whole row">
    if edge_to_edge.row is some(row) {
      <Reach area={@area} hair={@hair}/>
      if planning.outcome.plan() is some(plan) {
        <Thread plan={plan} done={plan.steps.size} hair={@hair} is_marked={false}/>
      } else {
        <path class="lines" d={paths.of_strokes(row.lines())} stroke-width={2 * @hair}/>
        <path class="piled" d={paths.of_strokes(row.piled_lines())} stroke-width={5 * @hair}/>
      }
    }
  </Cloth>
}
