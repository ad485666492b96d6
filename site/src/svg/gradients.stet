// Whether each of a file's gradients can be seen.
import ./document { Document }
import ./paint { Servers, Sight, most_seen }
import ./style { Style }
import ./variables { Variables }

// Gradients can link to each other in a ring.
const most_links = 16

// A gradient with no stops has those of the one that it links to. Anything else is taken to be
// seen.
pub fn servers_in(document: Document) -> Servers {
  with_stops = Map.of(document.ids.values(), number => (number, sight_of_stops(document, number)))
  var servers: Servers = Map()
  for id, number in document.ids {
    var holder = number
    for _ in 0..most_links {
      if with_stops.get(holder) is some(some(_)) { break }
      holder = document.linked_from(document.elements[holder].tag) else break
    }

    servers[id] = (with_stops.get(holder) else none) else :seen
  }

  servers
}

// A stop takes its style from where it's written, and not from the shape that it paints.
fn sight_of_stops(document: Document, gradient: Size) -> Sight? {
  stops = document.elements[gradient].children.filter(
    child => document.elements[child].tag.name == "stop"
  )
  if stops.is_empty() { return none }
  var lineage: List<Size> = [gradient]
  while document.elements[lineage[lineage.size - 1]].parent is some(parent) { lineage.push(parent) }
  var style = Style {}, variables = Variables()
  for number in reverse lineage {
    variables = variables.within(document.elements[number].own)
    style = style.within(variables.applied_to(document.elements[number].own))
  }

  most_seen(stops.map(stop => {
    own = variables.within(document.elements[stop].own).applied_to(document.elements[stop].own)
    style.within(own).stop_sight(own)
  }))
}
