// The properties of an SVG element that say whether it's seen. Style sheets aren't read.
import html { Tag }

// What an element takes from the one that it's in, or that uses it, unless it says otherwise.
pub data Style { is_stroked: Bool = false, is_visible: Bool = true }

pub fn Style.within(self, tag: Tag) -> Style {
  (stroke, visibility) = (property(tag, "stroke"), property(tag, "visibility"))
  Style {
    is_stroked: stroke.map(paint => paint != "none") else @is_stroked,
    is_visible: visibility.map(it => it != "hidden" and it != "collapse") else @is_visible,
  }
}

// Unlike `visibility`, these can't be undone by anything inside.
pub fn hides_all(tag: Tag) -> Bool {
  property(tag, "display") == "none" or property(tag, "opacity")?.to_float() == 0.0
}

// The last word in its `style` wins over an attribute.
fn property(tag: Tag, name: Str) -> Text? {
  var found: Text? = tag.get(name)?.lower_ascii()
  for declaration in (tag.get("style") else "").lower_ascii().split(';') {
    (key, value) = declaration.cut(':')
    if key.trim() == name { found = value?.replace("!important", "") }
  }

  value = (try found).trim()
  if value is "" | "inherit" { none } else { value }
}
