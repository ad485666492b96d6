// The properties of an SVG element that say whether it's seen.
import ./cascade { Properties }

// What an element takes from the one that it's in, or that uses it, unless it says otherwise.
pub data Style { is_stroked: Bool = false, is_visible: Bool = true }

pub fn Style.within(self, own: Properties) -> Style {
  (stroke, visibility) = (property(own, "stroke"), property(own, "visibility"))
  Style {
    is_stroked: stroke.map(paint => paint != "none") else @is_stroked,
    is_visible: visibility.map(it => it != "hidden" and it != "collapse") else @is_visible,
  }
}

// Unlike `visibility`, these can't be undone by anything inside.
pub fn hides_all(own: Properties) -> Bool {
  property(own, "display") == "none" or property(own, "opacity")?.to_float() == 0.0
}

fn property(own: Properties, name: Str) -> Text? {
  value = try own.get(name)
  if value is "" | "inherit" { none } else { value }
}
