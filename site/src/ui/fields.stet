// The lengths that the quilter types. Each entry is either used, or warned of until she answers.
import icons { Icon }
import ../geometry/point { farthest, inch }
import ../rules/holes { longest_stitch, shortest_stitch }
import ../settings { Settings }
import ../state/studio

pub table Field | label: Str             | least: Int      | most: Int {
  size          | "Design's longer side" | inch            | farthest
  row_length    | "Row length"           | inch            | farthest
  row_height    | "Row height"           | inch            | farthest
  width         | "Width"                | inch            | farthest
  depth         | "Depth"                | inch            | farthest
  stitch        | "Longest stitch"       | shortest_stitch | longest_stitch
}

fn Field.length_in(self, settings: Settings) -> Int {
  match self {
    :size => settings.size
    :row_length => settings.row_length
    :row_height => settings.row_height
    :width => settings.area.width
    :depth => settings.area.height
    :stitch => settings.stitch
  }
}

fn Field.set_in(self, take settings: Settings, length: Int) -> Settings {
  match self {
    :size => settings.size = length
    :row_length => settings.row_length = length
    :row_height => settings.row_height = length
    :width => settings.area.width = length
    :depth => settings.area.height = length
    :stitch => settings.stitch = length
  }

  settings
}

// These are kept here and not in a field's view, since the click that ends an entry may also take
// its field away.
var typing: (Field, Text)? = none
var refused = Map<Field, Text>()

fn number_in(field: Field) -> Text { studio.units.number(field.length_in(studio.chosen)) }

// Uses or refuses whatever has been typed. An entry that's refused leaves the old length standing.
pub fn finish_typing() {
  (field, text) = @typing.take() else return
  dismiss(field)
  if text == number_in(field) { return }
  match studio.units.read(text) {
    some(length) if field.least <= length <= field.most =>
      studio.choose(field.set_in(studio.chosen, length))
    else => @refused[field] = text
  }
}

fn dismiss(field: Field) { _ = @refused.swap_remove(field) }

// Typing the old length again is an entry too, though the browser doesn't call it a change.
pub view LengthField(field: Field, hint: Str = "") {
  <label>
    {field.label}
    <span class="input">
      <input
        aria-label={field.label}
        inputmode="decimal"
        autocomplete="off"
        value={
          if @typing is some((typed_in, text)) and typed_in == field {
            text
          } else {
            number_in(field)
          }
        }
        on.input={@typing = (field, value)}
        on.change={finish_typing()}
        on.keydown.enter={finish_typing()}
        on.blur={finish_typing()}
      />
      <span>{studio.units.symbol}</span>
    </span>
    if not hint.is_empty() { <small>{hint}</small> }
  </label>
}

pub view Refusals() {
  <div class="refusals">
    for field in Field.all {
      text = @refused.get(field) else continue
      <div class="alert warning" role="alert">
        <p>
          "“"<span>{text}</span>"” wasn't used for {field.label}, "
          "which is still {number_in(field)} {studio.units.symbol}. "
          "Enter {studio.units.show(field.least)} to {studio.units.show(field.most)}."
        </p>
        <button
          class="ghost icon small"
          aria-label="Dismiss the warning about {field.label}"
          on.click={dismiss(field)}
        >
          <Icon name={icons.x}/>
        </button>
      </div>
    }
  </div>
}
