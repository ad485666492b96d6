// The properties of an SVG element that say whether it's seen, and where.
import ./cascade { Properties, unfollowed }

// A fill or a stroke. It takes both a color and some opacity to be seen.
pub data Paint { has_color: Bool, has_opacity: Bool = true }

pub fn Paint.is_seen(self) -> Bool { @has_color and @has_opacity }

fn Paint.within(self, own: Properties, name: Str) -> Paint {
  Paint {
    has_color: property(own, name).map(it => it != "none" and it != "transparent") else @has_color,
    has_opacity: property(own, "{name}-opacity").map(it => not is_zero(it)) else @has_opacity,
  }
}

// What an element takes from the one that it's in, or that uses it, unless it says otherwise.
pub data Style {
  fill: Paint = Paint { has_color: true },
  stroke: Paint = Paint { has_color: false },
  is_visible: Bool = true,
  // Whether a style that's ignored may have put it somewhere else.
  may_be_moved: Bool = false,
}

pub fn Style.within(self, own: Properties) -> Style {
  visibility = property(own, "visibility")
  Style {
    fill: @fill.within(own, "fill"),
    stroke: @stroke.within(own, "stroke"),
    is_visible: visibility.map(it => it != "hidden" and it != "collapse") else @is_visible,
    may_be_moved: @may_be_moved or own.has("transform") or own.has("transform-origin"),
  }
}

// Unlike `visibility`, these can't be undone by anything inside.
pub fn hides_all(own: Properties) -> Bool {
  property(own, "display") == "none" or is_zero(property(own, "opacity") else "1")
}

pub fn has_unfollowed(own: Properties) -> Bool {
  unfollowed.any(name => (property(own, name) else "none") != "none")
}

fn is_zero(opacity: Str) -> Bool { (opacity.strip_suffix("%") else opacity).to_float() == 0.0 }

fn property(own: Properties, name: Str) -> Text? {
  value = try own.get(name)
  if value is "" | "inherit" { none } else { value }
}
