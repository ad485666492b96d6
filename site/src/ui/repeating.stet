// The Size stage's controls for a row that's sewn edge to edge.
import ../state/edge_to_edge
import ../state/linework
import ../state/studio
import ./fields { LengthField }

live cut_down = [
  (studio.chosen.row_length, studio.chosen.area.width, "long"),
  (studio.chosen.row_height, studio.chosen.area.height, "high"),
]
  .filter(((wanted, room, _)) => wanted > room)
  .map(((_, room, word)) => "{studio.units.show(room)} {word}")

pub view RowFields() {
  <div class="pair">
    <LengthField field={:row_length}/>
    <LengthField field={:row_height}/>
  </div>
  if not @cut_down.is_empty() {
    <p class="alert warning" role="status">
      "That doesn't fit, so the row is cut down to {@cut_down.join(" and ")}."
    </p>
  }
  if edge_to_edge.row is some(row) and linework.motif is some(motif) {
    <p class="repeats" role="status">
      <b>{row.repeats.fit.count.with_noun("repeat", "repeats")}</b>
      <small>{turning(motif.turn())}</small>
    </p>
  }
}

fn turning(degrees: F64) -> Text {
  if degrees == 0.0 { return "The marks are level, so the motif isn't turned." }
  amount = if degrees.abs() < 1.0 {
    "less than 1 degree"
  } else {
    degrees.abs().round().to_int_clamped().with_noun("degree", "degrees")
  }

  "The motif is turned by {amount}, so that its marks are level."
}
