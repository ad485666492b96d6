// The steps that Undo and Redo go through. `Desk.return_to` says what each one puts back.
import extra/undo
import ./desk { Desk }

const most_steps = 100

// Versions of one drawing have had the same number of replacements before them.
data Version { desk: Desk, replacements: Int }

pub type History { versions: undo.History<Version>, replacements: Int = 0 }

// The desk as it was on the other side of a step.
pub data Return { desk: Desk, is_other_drawing: Bool }

pub fn History.new() -> History {
  History { versions: undo.History<Version>.new(max_steps: most_steps) }
}

pub fn History.can_undo(self) -> Bool { @versions.can_undo() }
pub fn History.can_redo(self) -> Bool { @versions.can_redo() }
pub fn History.clear(edit self) { @versions.clear() }

// Adds a step that has been taken. `replaces` says that it put another drawing on the sheet.
pub fn History.record(edit self, before: Desk, replaces: Bool) {
  @versions.record(Version { desk: before, replacements: @replacements })
  if replaces { @replacements += 1 }
}

pub fn History.undo(edit self, now: Desk) -> Return? {
  var version = Version { desk: now, replacements: @replacements }
  if @versions.undo(edit version) { @arrive_at(version) } else { none }
}

pub fn History.redo(edit self, now: Desk) -> Return? {
  var version = Version { desk: now, replacements: @replacements }
  if @versions.redo(edit version) { @arrive_at(version) } else { none }
}

fn History.arrive_at(edit self, version: Version) -> Return {
  is_other_drawing = version.replacements != @replacements
  @replacements = version.replacements
  Return { desk: version.desk, is_other_drawing }
}
