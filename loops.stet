// Refuses a drawing that depends on itself. An element depends on all that it holds, and on each
// element that it's drawn with.

import graph { Graph }
import ./ids { Ids }
import ./outline { Outline }
import ./problems { Problem }
import ./references { drawn_target }

// The position of an element, and that of one which it depends on.
type Dependency = (Int, Int)

internal fn check_loops(outline: Outline, ids: Ids) fails Problem {
  proved require outline.is_tree(), ids.is_sound(outline), ids.is_complete(outline)

  references = drawn_references(outline, ids)
  if references.is_empty() { return }

  dependencies = graph_of(outline, references)
  _ = dependencies.reverse_toposort() catch _ {
    fail outline.problem(first_in_loop(dependencies, references), :reference_loop)
  }
}

// These are in the order of the page.
fn drawn_references(outline: Outline, ids: Ids) -> List<Dependency> fails Problem {
  proved require outline.is_tree(), ids.is_sound(outline), ids.is_complete(outline)

  var references = List<Dependency>()
  for at, item in outline.items {
    :element(element) = item.content else continue
    for attribute in element.attributes {
      if drawn_target(outline, ids, at, attribute) is some(found) { references.push((at, found)) }
    }
  }

  references
}

fn graph_of(outline: Outline, references: [Dependency]) -> Graph {
  var edges = copy references
  for at in 1..outline.items.size { edges.push((outline.items[at].parent, at)) }
  Graph.from_edges(outline.items.size, edges) else panic("a page has under 2^30 dependencies")
}

// A reference is in a loop if its target leads back to it, which puts both in one component.
fn first_in_loop(dependencies: Graph, references: [Dependency]) -> Size {
  components = dependencies.strongly_connected_components()
  first = references.first_where(
    ((at, target)) => components.labels[at] == components.labels[target]
  ) else panic("every loop has a reference in it")
  first.0
}
