// Works out an SVG element's own properties from its attributes, its style and the style sheets.
import html { Tag }
import html/css_syntax { cut_outside, name_size, split_outside, strip_comments }
import html/specificity
import ./unread { Unread }

// These say whether a shape is seen.
const followed: List<Text> = [
  "display", "visibility", "opacity", "fill", "fill-opacity", "stroke", "stroke-opacity",
  "stroke-width",
]

// These change the lines too, but are only noticed.
pub const unfollowed: List<Text> = [
  "clip-path", "mask", "marker", "marker-start", "marker-mid", "marker-end", "transform",
  "transform-origin",
]

const wanted: List<Text> = followed + unfollowed

// These, and variables, only matter where a fill or a stroke refers to them.
const indirect: List<Text> = ["color", "stop-color", "stop-opacity"]

pub fn is_variable(name: Str) -> Bool { name.starts_with("--") }

// Each value is as it was written, since an id's case matters, under its property's name.
pub type Properties = Map<Text, Text>

// The highest wins. It's whether it's important, how specific it is, and how late it comes.
type Rank = (Bool, Int, Int)

data Declaration { name: Text, value: Text, rank: Rank }

// The strongest declaration so far of each property.
type Winners = Map<Text, Declaration>

// A selector is read if it's `*`, `:root`, a tag, a class or an id, or a tag with one class or id.
// That's what drawing programs write.
pub type StyleSheet {
  by_selector: Map<Text, Winners> = Map(),
  // What the other rules may do.
  pub readonly unread: Set<Unread> = Set(),
}

pub fn StyleSheet.new(source: Str) -> StyleSheet {
  css = strip_comments(source)
  var style_sheet = StyleSheet {}, rest: Str = css
  while cut_outside(rest, "\{") is (head, some(opened)) {
    (body, after) = cut_outside(opened, "}")

    // A statement such as @charset ends with a semicolon, and has no body.
    selectors = split_outside(head, ";").last() else ""
    for selector in split_outside(selectors, ",") {
      style_sheet.add(selector, body, css.size - rest.size)
    }

    rest = after else break
  }

  style_sheet
}

fn StyleSheet.add(edit self, selector: Str, body: Str, position: Int) {
  key = simple(selector) else {
    if wanted.any(name => body.contains(name)) { @unread.add(:paint) }
    if body.contains("transform") { @unread.add(:movement) }
    if body.contains("--") or indirect.any(name => body.contains(name)) { @unread.add(:color) }
    return
  }

  edit winners = @by_selector.get_or_insert(key, Map())
  for found in declarations_in(body, specificity.of(selector), position) {
    offer(edit winners, found)
  }
}

// The selector with its tag in lower case, as the file's are, or none if it's not one that's read.
fn simple(selector: Str) -> Text? {
  if selector is "*" | ":root" { return selector }
  (tag, rest) = (selector[..name_size(selector)], selector[name_size(selector)..])
  name = rest.strip_prefix(".") else rest.strip_prefix("#") else rest
  if name_size(name) == name.size { tag.lower_ascii() + rest } else { none }
}

pub fn StyleSheet.properties_of(self, tag: Tag, is_root: Bool) -> Properties {
  var winners: Winners = Map()
  for (name, value) in tag.attributes {
    // As an attribute, a transform is written another way, which transform.stet reads.
    if (wanted.has(name) or indirect.has(name)) and name != "transform" {
      offer(edit winners, Declaration { name, value, rank: (false, -1, 0) })
    }
  }

  for selector in selectors_for(tag) + if is_root { [":root"] } else { [] } {
    matched = @by_selector.get(selector) else continue
    for _, found in matched { offer(edit winners, found) }
  }

  inline = strip_comments(tag.get("style") else "")
  for found in declarations_in(inline, Int.max_value(), 0) { offer(edit winners, found) }
  Map.of(winners.values(), found => (copy found.name, Text(found.value.trim())))
}

fn selectors_for(tag: Tag) -> List<Text> {
  var suffixes: List<Text> = (tag.get("class") else "").words().list().map(name => ".{name}")
  if tag.get("id") is some(id) { suffixes.push("#{id}") }
  ["*", copy tag.name] + suffixes + suffixes.map(suffix => tag.name + suffix)
}

fn declarations_in(body: Str, specificity_of_rule: Int, position: Int) -> List<Declaration> {
  var found = List<Declaration>()
  for declaration in split_outside(body, ";") {
    (written, some(rest)) = declaration.cut(':') else continue
    name: Text = if is_variable(written) { written.trim() } else { written.trim().lower_ascii() }
    (value, flag) = rest.cut('!')
    rank = (flag is not none, specificity_of_rule, position)
    if wanted.has(name) or indirect.has(name) or is_variable(name) {
      found.push(Declaration { name, value, rank })
    }
  }

  found
}

// Of two with the same rank, the later wins.
fn offer(edit winners: Winners, found: Declaration) {
  if winners.get(found.name) is some(best) and best.rank > found.rank { return }
  winners[found.name] = found
}
