// Whether each of a file's gradients can be seen.
import ./document { Document }
import ./paint { Servers, Sight, most_seen }
import ./style { Style }

// Gradients can link to each other in a ring.
const most_links = 16

// A gradient with no stops has those of the one that it links to. Anything else is taken to be
// seen.
pub fn servers_in(document: Document) -> Servers {
  with_stops = Map.of(document.ids.values(), number => (number, sight_of_stops(document, number)))
  var servers: Servers = Map()
  for id, number in document.ids {
    var holder = number
    for _ in 0..most_links {
      if with_stops.get(holder) is some(some(_)) { break }
      holder = document.linked_from(document.elements[holder].tag) else break
    }

    servers[id] = (with_stops.get(holder) else none) else :seen
  }

  servers
}

// A stop takes its style from where it's written, and not from the shape that it paints.
fn sight_of_stops(document: Document, gradient: Size) -> Sight? {
  elements = document.elements
  stops = elements[gradient].children.filter(child => elements[child].tag.name == "stop")
  if stops.is_empty() { return none }
  var lineage: List<Size> = [gradient], style = Style {}
  while elements[lineage[lineage.size - 1]].parent is some(parent) { lineage.push(parent) }
  for number in reverse lineage { style = style.within(elements[number].own) }
  most_seen(stops.map(stop => style.within(elements[stop].own).stop_sight()))
}
