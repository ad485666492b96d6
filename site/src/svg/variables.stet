// A style's variables, which are set as `--ink: black` and used as `var(--ink)`.
import html/css_syntax { cut_outside }
import ./cascade { Properties, is_variable }

// Variables can name each other without end, so past this many in a value the rest are left unread.
const most_uses = 16

pub type Variables { values: Frozen<Properties> = Frozen.of(Map()) }

pub fn Variables.new() -> Variables { Variables {} }

pub fn Variables.within(self, own: Properties) -> Variables {
  if not own.any((name, _) => is_variable(name)) { return self }
  var values = copy @values.value
  for name, value in own {
    if is_variable(name) { values[name] = value }
  }

  Variables { values: Frozen.of(values) }
}

// The properties, with each variable's value in its place.
pub fn Variables.applied_to(self, take own: Properties) -> Properties {
  for name, edit value in own {
    if is_variable(name) { continue }
    for _ in 0..most_uses { value = @with_first_replaced(value) else break }
  }

  own
}

fn Variables.with_first_replaced(self, value: Str) -> Text? {
  (before, some(opened)) = value.cut_text("var(") else return none
  (inside, after) = cut_outside(opened, ")")
  (name, fallback) = inside.cut(',')
  found: Str = @values.value.get(name.trim()) else try fallback
  "{before}{found.trim()}{after else ""}"
}
