// Lengths in an SVG file, and the boxes that an <svg> or a <symbol> fits its contents into.
import html { Tag }
import vectors { vec2 }
import ../geometry/vector { Vector }
import ./path_data { numbers_in }
import ./transform { Transform }

// Fonts are ignored, so an em is a browser's usual one.
table pixels_in(unit: Str) -> F64? {
  "" or "px"    => 1.0
  "in"          => 96.0
  "cm"          => 96.0 / 2.54
  "mm"          => 96.0 / 25.4
  "pt"          => 96.0 / 72.0
  "pc"          => 16.0
  "em" or "rem" => 16.0
  "ex"          => 8.0
  else          => none
}

// A percentage is of `whole`. It's none if the attribute is missing, "auto" or mistaken.
pub fn length(tag: Tag, name: Str, whole: F64) -> F64? {
  text = (try tag.get(name)).trim().lower_ascii()
  number = try numbers_in(text).first()
  unit = text[try text.bytes.find_last_where(c => c.is_digit()) + 1..]
  if unit == "%" { number * whole / 100.0 } else { number * try pixels_in(unit) }
}

// A length across and a length down. Their percentages are of `room`.
pub fn pair(tag: Tag, x: Str, y: Str, room: Vector, missing: Vector = Vector.zero()) -> Vector {
  vec2(length(tag, x, room.x) else missing.x, length(tag, y, room.y) else missing.y)
}

pub data Frame { corner: Vector, size: Vector }

pub fn Frame.is_empty(self) -> Bool { not (@size.x > 0.0 and @size.y > 0.0) }

// The part of its contents that an element shows, if it's drawn at this size.
pub fn view_of(tag: Tag, size: Vector) -> Frame {
  match numbers_in(tag.get("viewbox") else "") {
    [x, y, width, height] if width > 0.0 and height > 0.0 => Frame {
      corner: vec2(x, y),
      size: vec2(width, height),
    }
    else => Frame { corner: Vector.zero(), size }
  }
}

// Takes an element's view to the frame that it's drawn in.
pub fn fitting(tag: Tag, frame: Frame) -> Transform {
  (shown, rule) = (view_of(tag, frame.size), tag.get("preserveaspectratio") else "")
  var scale = frame.size / shown.size
  if not rule.contains("none") {
    both = if rule.contains("slice") { max(scale.x, scale.y) } else { min(scale.x, scale.y) }
    scale = vec2(both, both)
  }

  spare = frame.size - shown.size.times(scale)
  margin = spare.times(vec2(share_before(rule, "x"), share_before(rule, "Y")))
  Transform {
    across: vec2(scale.x, 0.0),
    down: vec2(0.0, scale.y),
    origin: frame.corner + margin - shown.corner.times(scale),
  }
}

// How much of the spare room goes before the contents, by a rule such as "xMinYMax".
fn share_before(rule: Str, axis: Str) -> F64 {
  if rule.contains("{axis}Min") { 0.0 } else if rule.contains("{axis}Max") { 1.0 } else { 0.5 }
}
