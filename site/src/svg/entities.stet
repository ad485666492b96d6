// Writes out the entities that an SVG file declares, as older drawing programs do for each style.
import html
import ./unread { Unread }

// Entities can repeat each other without end, so past these the rest are left as they are.
const most_added = 5_000_000
const deepest = 8

const name_bytes =
  ascii_set_where(c => c is 'a'..='z' | 'A'..='Z' | '0'..='9' | '_' | '-' | '.' | ':' or c >= 128)

pub data Expansion { text: Text = "", unread: Set<Unread> = Set(), added: Int = 0 }

pub fn expanded(source: Str) -> Expansion {
  prolog = source.cut_text("<svg").0
  var declared = Map<Text, Text>(), expansion = Expansion { text: prolog }
  for declaration in prolog.split_text("<!ENTITY") {
    (name, value) = read_declaration(declaration) else continue
    if not declared.has(name) { declared[name] = value }
  }

  expansion.add(source[prolog.size..], declared, 0)
  expansion
}

fn read_declaration(declaration: Str) -> (Text, Text)? {
  (name, rest) = cut_name(declaration.trim())
  quote = try ["\"", "'"].first_where(it => rest.trim().starts_with(it))
  value = rest.trim()[1..].cut_text(quote).0

  // A quote in a style mustn't end the attribute that it's put in.
  (name, if value.has('<') { value } else { value.replace("\"", "&#34;").replace("'", "&#39;") })
}

fn cut_name(text: Str) -> (Str, Str) {
  size = text.bytes.skip(0, name_bytes)
  (text[..size], text[size..])
}

fn Expansion.add(edit self, text: Str, declared: Map<Text, Text>, depth: Int) {
  var rest = text
  while rest.cut('&') is (before, some(reference)) {
    @text.add(before)
    (name, after) = cut_name(reference)
    is_entity = not name.is_empty() and after.starts_with(";")
    if is_entity and depth < deepest and @added < most_added and declared.get(name) is some(value) {
      @added += value.size
      @add(value, declared, depth + 1)
      rest = after[1..]
    } else {
      if is_entity and (declared.has(name) or html.entity(name) is none) { @unread.add(:entity) }
      @text.add("&")
      rest = reference
    }
  }

  @text.add(rest)
}
