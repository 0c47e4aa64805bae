// Shows that there's no loop if each element can be put after all that it depends on.

part of loops

proof fn order_rules_out_loops(outline: Outline, dependencies: Graph, order: [u32]) {
  require dependencies.node_count == outline.items.size
  require every at in 0..outline.items.size { order.has(u32.wrap(at)) }
  require every i in 0..order.size { dependencies.all_successors_in(Int(order[i]), order, i) }
  require every at in 0..outline.items.size {
    every other in 0..outline.items.size {
      not depends_on(outline, at, other) or dependencies.has_edge(at, u32.wrap(other))
    }
  }

  claim has_no_loop(outline)

  ranks = range_list(0, outline.items.size).map(at => order.find(u32.wrap(at)) else order.size)
  ranks_rule_out_loops(outline, ranks)
}

// Whether each element ranks above all that it depends on.
spec fn is_ranking(outline: Outline, ranks: [Int]) -> Bool {
  ranks.size == outline.items.size and every at in 0..ranks.size {
    every other in 0..ranks.size {
      not depends_on(outline, at, other) or ranks[other] < ranks[at]
    }
  }
}

proof fn ranks_rule_out_loops(outline: Outline, ranks: [Int]) {
  require is_ranking(outline, ranks)

  claim has_no_loop(outline)

  prove every chain: List<Size> { not is_loop(outline, chain) } by {
    // Ranks fall along a chain, so it can't end where it began.
    if is_loop(outline, chain) { ranks_fall(outline, ranks, chain, chain.size - 1) }
  }
}

proof fn ranks_fall(outline: Outline, ranks: [Int], chain: [Size], last: Size) {
  require is_ranking(outline, ranks), 0 < last < chain.size
  require every i in 1..chain.size { depends_on(outline, chain[i - 1], chain[i]) }
  decreases last

  claim chain[0] < ranks.size and chain[last] < ranks.size and ranks[chain[last]] < ranks[chain[0]]

  if last > 1 { ranks_fall(outline, ranks, chain, last - 1) }
}
