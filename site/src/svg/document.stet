// An SVG file as a tree of elements, each with the properties that the file gives it.
import html { Tag }
import ./cascade { Properties, StyleSheet }
import ./entities { Expansion, expanded }
import ./unread { Unread }

// Elements are known by their numbers, which are in the file's order.
pub data Element { tag: Tag, parent: Size?, children: List<Size> = [], own: Properties = Map() }

pub type Document {
  pub readonly elements: List<Element> = [],
  pub readonly ids: Map<Text, Size> = Map(),
  // This is the outermost <svg>.
  pub readonly root: Size? = none,
  pub readonly unread: Set<Unread> = Set(),
}

pub fn Document.new(file: Str) -> Document {
  Expansion { text: source, unread, .. } = expanded(file)
  var document = Document { unread }, open = List<Size>(), css = ""

  // The prefix has to go first, since the tokenizer only follows SVG's rules inside a bare <svg>.
  for token in html.tokens(source.replace("<svg:", "<").replace("</svg:", "</")) {
    match token {
      :start(tag) => {
        number = document.elements.size
        if open.last() is some(parent) { document.elements[parent].children.push(number) }
        if tag.get("id") is some(id) and not document.ids.has(id) { document.ids[id] = number }
        if tag.name == "svg" and document.root is none { document.root = number }
        document.elements.push(Element { tag, parent: open.last() })
        if not tag.is_self_closing { open.push(number) }
      }
      :end(name) => if open.last() is some(last) and document.elements[last].tag.name == name {
        _ = open.pop()
      }
      :text(text) => if open.last() is some(last) and document.elements[last].tag.name == "style" {
        css.add(text)
      }
      else => {}
    }
  }

  style_sheet = StyleSheet(css)
  for number, edit element in document.elements {
    element.own = style_sheet.properties_of(element.tag, is_root: number == document.root)
  }

  for kind in style_sheet.unread {
    if kind is not :color or refers_to_colors(source) { document.unread.add(kind) }
  }

  document
}

fn refers_to_colors(source: Str) -> Bool {
  ["currentcolor", "var(", "<stop"].any(word => source.lower_ascii().contains(word))
}

// The element that a <use> or a gradient links to.
pub fn Document.linked_from(self, tag: Tag) -> Size? {
  link = try (tag.get("href") else tag.get("xlink:href"))
  @ids.get(try link.strip_prefix("#"))
}
