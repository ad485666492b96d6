import ./samples { Sample }

test "only a step that replaced the drawing leads to another, whichever way it's crossed" {
  desk = Desk(Sample.fern.sketch())
  var history = History()
  steps = [false, true, false, true, true]
  for replaces in steps { history.record(desk, replaces) }
  for replaces in reverse steps { expect history.undo(desk)?.is_other_drawing == replaces }
  expect history.undo(desk) is none
  for replaces in steps { expect history.redo(desk)?.is_other_drawing == replaces }
  expect history.redo(desk) is none
}
