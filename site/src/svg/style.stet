// The properties of an SVG element that say whether it's seen, and where.
import ./cascade { Properties, unfollowed }
import ./paint { Servers, Sight, is_zero, sight_of }
import ./path_data { numbers_in }
import ./variables { Variables }

// A fill or a stroke. It takes both a color and some opacity to be seen.
pub data Paint { color: Text, has_opacity: Bool = true }

fn Paint.within(self, own: Properties, name: Str) -> Paint {
  Paint {
    color: as_written(own, name) else @color,
    has_opacity: property(own, "{name}-opacity").map(it => not is_zero(it)) else @has_opacity,
  }
}

// An element's style. It takes all but `own` from the element that it's in, or that uses it, unless
// it says otherwise.
pub data Style {
  // Its own properties, with each variable's value in its place.
  own: Properties = Map(),
  variables: Variables = Variables(),
  fill: Paint = Paint { color: "black" },
  stroke: Paint = Paint { color: "none" },
  has_stroke_width: Bool = true,
  // What `currentColor` stands for.
  color: Text = "black",
  is_visible: Bool = true,
  // Whether a style that's ignored may have put it somewhere else.
  may_be_moved: Bool = false,
}

// The style of an element that's in this one, and has these properties.
pub fn Style.within(self, written: Properties) -> Style {
  variables = @variables.within(written)
  own = variables.applied_to(written)
  visibility = property(own, "visibility")
  width = numbers_in(property(own, "stroke-width") else "").first()
  Style {
    fill: @fill.within(own, "fill"),
    stroke: @stroke.within(own, "stroke"),
    // A width below 0 is a mistake, and is passed over.
    has_stroke_width: if width is some(it) and it >= 0.0 { it > 0.0 } else { @has_stroke_width },
    color: if property(own, "color") is some(it) and it != "currentcolor" { it } else { @color },
    is_visible: visibility.map(it => it != "hidden" and it != "collapse") else @is_visible,
    may_be_moved: @may_be_moved or own.has("transform") or own.has("transform-origin"),
    own,
    variables,
  }
}

pub fn Style.fill_sight(self, servers: Servers) -> Sight { @sight(@fill, servers) }

pub fn Style.stroke_sight(self, servers: Servers) -> Sight {
  if @has_stroke_width { @sight(@stroke, servers) } else { :clear }
}

// Whether it was given a stroke, even one that can't be seen.
pub fn Style.has_stroke(self) -> Bool { @stroke.color.lower_ascii() != "none" }

// For one of a gradient's stops.
pub fn Style.stop_sight(self) -> Sight {
  has_opacity = not is_zero(property(@own, "stop-opacity") else "1")
  @sight(Paint { color: property(@own, "stop-color") else "black", has_opacity }, Map())
}

fn Style.sight(self, paint: Paint, servers: Servers) -> Sight {
  if paint.has_opacity { sight_of(paint.color, @color, servers) } else { :clear }
}

// Unlike `visibility`, these can't be undone by anything inside.
pub fn Style.hides_all(self) -> Bool {
  property(@own, "display") == "none" or is_zero(property(@own, "opacity") else "1")
}

// An amount isn't followed either, if it would have to be calculated.
pub fn Style.has_unfollowed(self) -> Bool {
  unfollowed.any(name => (property(@own, name) else "none") != "none")
    or @own.any(
      (name, value) => (name.ends_with("opacity") or name == "stroke-width") and value.has('(')
    )
}

fn property(own: Properties, name: Str) -> Text? { as_written(own, name)?.lower_ascii() }

fn as_written(own: Properties, name: Str) -> Text? {
  value = try own.get(name)
  if value.lower_ascii() is "" | "inherit" | "unset" { none } else { value }
}
