// Whether the color of a fill or a stroke can be seen.
import colors
import html/css_syntax { cut_outside, split_at_spaces, split_outside }
import ./path_data { numbers_in }

// A color is unknown if it would have to be calculated.
pub type Sight = clear | unknown | seen

// The sight of each gradient and pattern in a file, by its id.
pub type Servers = Map<Text, Sight>

// `current` is the `color` property, for which `currentColor` stands.
pub fn sight_of(written: Str, current: Str, servers: Servers) -> Sight fails TooDeep {
  max_depth 100

  color = written.lower_ascii()
  if color == "none" { return :clear }
  if color == "currentcolor" { return sight_of(current, "black", servers) }
  if colors.parse(color) is some(parsed) {
    return if parsed.alpha() == 0 { :clear } else { :seen }
  }

  (function, some(opened)) = written.cut('(') else return :seen
  (inside, after) = cut_outside(opened, ")")
  arguments = split_outside(inside, ",")
  match (function.lower_ascii()[..], arguments) {
    ("url", _) => {
      id = inside.replace("\"", "").replace("'", "").trim().strip_prefix("#") else return :seen
      servers.get(id) else sight_of((after else "").trim(), current, servers)
    }
    ("light-dark", [light, _]) => sight_of(light, current, servers)
    ("color-mix", [_, _, _]) => {
      parts = arguments[1..].map(split_at_spaces).filter(words => not words.any(is_zero))
      most_seen(
        parts
          .flat_map(words => words.filter(word => not word.ends_with("%")))
          .map(part => sight_of(part, current, servers))
      )
    }
    else => if cut_outside(inside, "/").1 is some(alpha) and is_zero(alpha) {
      :clear
    } else {
      :unknown
    }
  }
}

// The sight of a blend of colors.
pub fn most_seen(sights: [Sight]) -> Sight { sights.max_by(sight => Int(sight)) else :clear }

// Of an opacity, in which anything less counts as 0 too.
pub fn is_zero(amount: Str) -> Bool { numbers_in(amount).first() is some(number) and number <= 0.0 }
