import ./studio

// A length that's typed in the quilter's units. An entry that's refused leaves the old one
// standing.
pub view LengthField(label: Str, length: Int, least: Int, most: Int, on.set: Int, hint: Str = "") {
  var refused: Text? = none

  fn enter(text: Str) {
    @refused = none
    if text == studio.units.number(length) { return }
    match studio.units.read(text) {
      some(entered) if least <= entered <= most => on.set(entered)
      else => @refused = text
    }
  }

  task forget_refusal {
    restart on length, studio.units

    @refused = none
  }

  <label>
    {label}
    <span class="input">
      <input
        aria-label={label}
        inputmode="decimal"
        autocomplete="off"
        value={studio.units.number(length)}
        on.change={enter(value)}
      />
      <span>{studio.units.symbol}</span>
    </span>
    if @refused is some(text) {
      <small class="danger" role="alert">
        "“{text}” wasn't used. Enter {studio.units.show(least)} to {studio.units.show(most)}."
      </small>
    } else if not hint.is_empty() {
      <small>{hint}</small>
    }
  </label>
}
