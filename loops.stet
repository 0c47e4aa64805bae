// Refuses a drawing that depends on itself. An element depends on all that it holds, and on each
// element that it's drawn with.

import graph { Graph }
import ./outline { Outline }
import ./problems { Problem }
import ./references { Dependency, lists_targets, refers_to }

part proofs/loops

// No chain of dependencies comes back to where it began.
internal spec fn has_no_loop(outline: Outline) -> Bool {
  opaque

  every chain: List<Size> { not is_loop(outline, chain) }
}

spec fn is_loop(outline: Outline, chain: [Size]) -> Bool {
  chain.size > 1
    and chain.first() == chain.last()
    and every i in 1..chain.size { depends_on(outline, chain[i - 1], chain[i]) }
}

spec fn depends_on(outline: Outline, at: Size, other: Size) -> Bool {
  opaque

  if at >= outline.items.size or other >= outline.items.size { return false }
  (other > 0 and outline.items[other].parent == at) or refers_to(outline, at, other)
}

internal fn check_loops(outline: Outline, references: [Dependency]) fails Problem {
  proved require outline.is_tree()
  proved require every at in 0..outline.items.size { lists_targets(outline, references, at) }

  claim if succeeds { has_no_loop(outline) }

  if references.is_empty() {
    proof ranks_rule_out_loops(outline, range_list(0, outline.items.size).map(at => -at))
    return
  }

  dependencies = graph_of(outline, references)
  order = dependencies.reverse_toposort() catch _ {
    fail outline.problem(first_in_loop(dependencies, references), :reference_loop)
  }

  proof order_rules_out_loops(outline, dependencies, order)
}

fn graph_of(outline: Outline, references: [Dependency]) -> Graph {
  claim result.node_count == outline.items.size
  claim every reference in references { result.has_edge(reference.0, u32.wrap(reference.1)) }
  claim every at in 1..outline.items.size {
    result.has_edge(outline.items[at].parent, u32.wrap(at))
  }

  var edges = copy references
  for at in 1..outline.items.size { edges.push((outline.items[at].parent, at)) }
  Graph.from_edges(outline.items.size, edges) else panic("a page has under 2^30 dependencies")
}

// A reference is in a loop if its target leads back to it, which puts both in one component.
fn first_in_loop(dependencies: Graph, references: [Dependency]) -> Size {
  components = dependencies.strongly_connected_components()
  first = references.first_where(
    ((at, target)) => components.labels[at] == components.labels[target]
  ) else panic("every loop has a reference in it")
  first.0
}
