// The quilter's work as her browser saves it, and the steps in it that can be undone.
import storage
import ../settings { Settings }
import ../sheet/desk { Desk }
import ../sheet/history { History, Return }
import ../sheet/samples { Sample }

var history = History()

// Undo mustn't erase what was drawn in another tab.
live saved_desk = storage.slot(
  "onethread.sketch",
  Desk(Sample.dahlia.sketch()),
  on.outside_change: @history.clear(),
)

live saved_settings = storage.slot("onethread.settings", Settings {})

pub live desk = @saved_desk.value
pub live drawing = @desk.drawing()
pub live can_bring_back = @desk.can_bring_back()
pub live settings = @saved_settings.value
pub live can_undo = @history.can_undo()
pub live can_redo = @history.can_redo()

pub fn save_settings(settings: Settings) { @saved_settings.set(settings) }

// A change starts from the newest save, which may be another tab's. This one can't be undone.
pub fn change_desk(change: pure fn(edit Desk)) { @saved_desk.change(it => change(edit it)) }

// This one can. `replaces` says that it puts another drawing on the sheet.
pub fn take_step(step: pure fn(edit Desk), replaces: Bool = false) {
  before = @saved_desk.change(it => {
    found = copy it
    step(edit it)
    found
  })

  if before != @desk { @history.record(before, replaces) }
}

pub fn undo() { return_to(@history.undo(@desk) else return) }
pub fn redo() { return_to(@history.redo(@desk) else return) }

fn return_to(other: Return) {
  change_desk(it => it.return_to(other.desk, other.is_other_drawing))
}
