// The sheet that's drawn on, and its tools.
import browser
import icons { Icon }
import vectors { vec2 }
import widgets/toasts
import ../geometry/stroke { Stroke }
import ../geometry/vector { Vector }
import ../output/paths
import ../sheet/sketch { Sketch, sheet_center, sheet_height, sheet_width, strokes_of }
import ../sheet/symmetry { Symmetry }
import ../sheet/tools { Drag, Tool }
import ../state/studio
import ../state/work

const pencil_count = 6

var tool = Tool.pen
var repeat = Symmetry.off

pub fn pick_up(chosen: Tool) { @tool = chosen }

pub view Paper() {
  var drag: Drag? = none

  // Only the pointer that began a drag can go on with it, so a resting palm draws nothing.
  var pointer = 0

  fn press(event: PointerEvent) {
    if event.button != 0 or @drag is not none { return }
    @drag = Drag(@tool, @repeat, work.drawing, place_of(event))
    @pointer = event.id
  }

  fn move(event: PointerEvent) {
    if event.id == @pointer and edit @drag is some(drag) {
      if @tool is :pen {
        for place in places_before(event) { drag.move_to(place) }
      }

      drag.move_to(place_of(event))
    }
  }

  fn lift(event: PointerEvent) {
    if event.id != @pointer { return }
    move(event)
    finished = @drag.take() else return
    match finished.outcome() {
      some(changed) => studio.revise_drawing(changed)
      none => toasts.show("The sheet is full. Erase something to make room.", kind: :warning)
    }
  }

  task give_up_at_escape {
    run while @drag is not none

    await Window.wait_for_key("Escape")
    @drag = none
  }

  // If the drawing changes under a drag, as at an undo, finishing the drag would change it back.
  task give_up_at_change {
    restart on work.drawing

    @drag = none
  }

  <div class="board">
    <svg
      class="paper drawable"
      viewBox="0 0 {sheet_width} {sheet_height}"
      role="img"
      aria-label="Your drawing"
      on.pointerdown={press(event)}
      on.pointermove={move(event)}
      on.pointerup={lift(event)}
      on.pointercancel={if event.id == @pointer { @drag = none }}
    >
      <path class="guides" d={paths.of_strokes(guides(@repeat))}/>
      <Pencil strokes={@drag?.sketch.strokes else work.drawing.strokes}/>
      if @drag is some(drag) { <path class="wet" d={paths.of_strokes(drag.strokes())}/> }
    </svg>
    if work.drawing.strokes.is_empty() and @drag is none {
      <p class="invitation">"Draw here, or paste a picture"</p>
    }
  </div>
  <Toolbar/>
  if work.can_bring_back {
    <button class="bring-back" on.click={studio.bring_back_drawing()}>
      <Icon name={icons.history}/>"Bring back my last drawing"
    </button>
  }
}

fn place_of(event: PointerEvent) -> Vector {
  vec2(event.x, event.y) * (F64(sheet_width) / max(event.width, 1.0))
}

// A browser sends one move for each frame, and puts in it all that the pointer has reported since
// the last. Some can't say, and nor can any on a page that isn't served securely.
fn places_before(event: PointerEvent) -> List<Vector> {
  sent = browser.event_of(event.handle)?.as<browser.PointerEvent>() else return []
  reports = sent.get_coalesced_events() catch _ { return [] }
  reports.map(report => place_of(PointerEvent {
    ..event,
    x: event.x + report.client_x - sent.client_x,
    y: event.y + report.client_y - sent.client_y,
  }))
}

// Lines out from the center, between the parts that repeat.
fn guides(repeat: Symmetry) -> List<Stroke> {
  if repeat is :off { return [] }
  (up, right) = (vec2(0.0, -F64(sheet_width)), vec2(F64(sheet_width), 0.0))
  rays: List<Vector> = match repeat {
    :mirror => [up, -up]
    :four => [up, right]
    else => [up]
  }

  strokes_of(rays.flat_map(ray => repeat.copies([sheet_center, sheet_center + ray], sheet_center)))
}

// The strokes take turns among a few colors, to show how many separate lines there are.
view Pencil(strokes: [Stroke]) {
  for pencil in 0..pencil_count {
    <path class="pencil pencil-{pencil}" d={paths.of_strokes(every_sixth(strokes, pencil))}/>
  }
}

fn every_sixth(strokes: [Stroke], first: Int) -> List<Stroke> {
  var chosen = List<Stroke>()
  for i in first..strokes.size by pencil_count { chosen.push(strokes[i]) }
  chosen
}

view Toolbar() {
  <div class="toolbar">
    <div class="segmented" role="group" aria-label="Tool">
      for choice in Tool.all {
        <button
          aria-label={choice.label}
          aria-pressed={choice == @tool}
          data-tip={choice.label}
          data-tip-keys={choice.key.upper_ascii()}
          on.click={@tool = choice}
        >
          match choice {
            :pen => <Icon name={icons.pencil}/>
            :line => <Icon name={icons.slash}/>
            :circle => <Icon name={icons.circle}/>
            :eraser => <Icon name={icons.eraser}/>
          }
        </button>
      }
    </div>
    <label class="inline">
      "Symmetry"
      <select value={edit @repeat}>
        for choice in Symmetry.all { <option value={choice.name}>{choice.label}</option> }
      </select>
    </label>
    <div class="row end">
      <button class="ghost" disabled={not work.can_undo} on.click={work.undo()}>
        <Icon name={icons.undo_2}/>"Undo"
      </button>
      <button class="ghost" disabled={not work.can_redo} on.click={work.redo()}>
        <Icon name={icons.redo_2}/>"Redo"
      </button>
      <button
        disabled={work.drawing.strokes.is_empty()}
        on.click={studio.replace_drawing(Sketch.blank())}
      >
        <Icon name={icons.file}/>"Blank sheet"
      </button>
    </div>
  </div>
}
