// What the quilter has chosen, and the changes that she can make to that and to her drawing.
import ../settings { Settings }
import ../sheet/sketch { Sketch }
import ./linework
import ./work

pub live chosen = work.settings
pub live units = @chosen.units
pub live is_row = @chosen.arrangement is :edge_to_edge

// Planning reads these and not `chosen`, so that a change only repeats the stages that depend on
// it.
pub live area = @chosen.area
pub live size = @chosen.size
pub live row_length = @chosen.row_length
pub live row_height = @chosen.row_height
pub live allowance = @chosen.allowance
pub live order = @chosen.order
pub live stitch = @chosen.stitch
pub live goes_back = @chosen.goes_back

pub fn choose(settings: Settings) {
  if (settings.gap, settings.doubling) != (@chosen.gap, @chosen.doubling) {
    linework.settle_marks()
  }

  work.save_settings(settings)
}

pub fn revise_drawing(changed: Sketch) {
  linework.settle_marks()
  work.take_step(it => it.revise(changed))
}

pub fn replace_drawing(other: Sketch) { work.take_step(it => it.replace(other), replaces: true) }
pub fn bring_back_drawing() { work.take_step(it => it.bring_back(), replaces: true) }
