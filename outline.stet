// Lays a tree out as a list, in the order that it will be written. The later stages loop over that
// list, and only this module knows about the nodes that write nothing, which are groups, fragments
// and slots.

import ./listing { Entry, Place, copies_in, copy_count, entries, entries_of_first, listing_of }
import ./nodes { Element, Node, max_node_depth }
import ./problems { Landmark, Problem, Reason, Step }
import ./tags { Tag }

// Browsers put anything that's deeper than this beside its parent, and not inside it.
const max_element_depth = 512

// A page is one `html` element, and a part is whatever a `body` may hold. `depth` counts the
// elements that are taken to be around it, which for a part are an `html` and a `body`.
internal table Whole | depth: Size {
  page               | 0
  part               | 2
}

internal type Content = top | element(read Element) | text(Str)

// An element or a text. Its descendants are the items after it, up to `end`, and `depth`
// counts the elements around it. `scope` says whose ids it uses.
internal data Item {
  content: Content,
  parent: Size,
  end: Size,
  depth: Size,
  scope: Size,
  waypoint: Size?,
}

// The page, or one copy of a fragment. `caller` is the scope in which that copy was placed.
data Scope { fragment: Str, number: Int, caller: Size }

internal const page_scope = 0

// One step of a path. Its number is only worked out if there's a problem to report.
data Waypoint { landmark: Landmark, up: Size? }

// The first item is the top, which stands for the document or the body, and is its own parent.
internal type Outline {
  internal readonly whole: Whole,
  internal readonly items: List<Item>,
  waypoints: List<Waypoint> = [],
  scopes: List<Scope>,
  copy_counts: Map<Text, Int> = Map(),
}

// Where the walk has got to. `copies` lists the scopes that are open there, outermost first.
data Position {
  parent: Size,
  scope: Size,
  copies: ProofOnly<List<Size>>,
  waypoint: Size?,
  element_depth: Size,
  node_depth: Size,
}

// The top holds every other item, and those make up whole trees.
internal spec fn Outline.is_tree(self) -> Bool {
  @items.size > 0
    and @items[0].content is :top
    and @items[0].parent == 0
    and @items[0].end == @items.size
    and is_forest(@items, 1, 0, @whole.depth)
}

// Whether the items from `start` on are whole trees, whose roots have this parent and depth. An
// item's parent is the innermost of those that haven't ended yet.
spec fn is_forest(items: [Item], start: Int, parent: Int, depth: Int) -> Bool {
  0 <= parent < start
    and (every at in start..items.size {
      item = items[at]
      item.content is not :top
        and item.parent < at < item.end <= items.size
        and (item.content is :element(_) or item.end == at + 1)
        and (item.parent >= start or (item.parent == parent and item.depth == depth))
        and item.depth >= depth
    })
    and every at in start..items.size {
      every outer in start..at { agree(outer, items[outer], at, items[at]) }
    }
}

// Whether an item and a later one agree on how they're nested.
internal spec fn agree(first: Int, outer: Item, second: Int, inner: Item) -> Bool {
  if second >= outer.end { return inner.parent != first }
  inner.end <= outer.end
    and inner.parent >= first
    and inner.depth > outer.depth
    and (inner.parent != first or inner.depth == outer.depth + 1)
}

internal spec fn Outline.has_tag(self, at: Size, tag: Tag) -> Bool {
  at < @items.size and @items[at].content is :element(element) and element.tag == tag
}

// Whether some element with this tag holds the item at `at`, and not the one at `other`.
internal spec fn Outline.is_shut_off(self, at: Size, other: Size, tag: Tag) -> Bool {
  opaque

  any outer, item in @items {
    @has_tag(outer, tag) and outer < at < item.end and not outer < other < item.end
  }
}

internal spec fn Outline.listing(self) -> [Entry] { @items.map(item => entry_of(item)) }

spec fn entry_of(item: Item) -> Entry {
  Entry {
    content: item.content,
    parent: item.parent,
    end: item.end,
    depth: item.depth,
    scope: item.scope,
  }
}

spec fn Outline.place(self, position: Position) -> Place {
  Place {
    at: @items.size,
    parent: position.parent,
    depth: position.element_depth,
    copies: position.copies,
    next_copy: @scopes.size,
  }
}

// Following the callers from a position's scope leads out through its open copies, to the page.
spec fn has_callers(scopes: [Scope], position: Position) -> Bool {
  copies = position.copies
  scopes.size > 0
    and scopes[0].caller == page_scope
    and position.scope == (copies.last() else page_scope)
    and every i in 0..copies.size {
      copies[i] < scopes.size
        and scopes[copies[i]].caller == if i == 0 { page_scope } else { copies[i - 1] }
    }
}

internal fn Outline.of(root: Node, whole: Whole) -> Outline fails Problem {
  claim if succeeds { result.whole == whole and result.is_tree() }
  claim if succeeds { identical(result.listing(), listing_of(root, whole.depth)) }

  top = Item { content: :top, parent: 0, end: 1, depth: 0, scope: page_scope, waypoint: none }
  page = Scope { fragment: "", number: 0, caller: page_scope }
  var outline = Outline { whole, items: [top], scopes: [page] }

  start = Position {
    parent: 0,
    scope: page_scope,
    copies: proof_only([]),
    waypoint: none,
    element_depth: whole.depth,
    node_depth: 0,
  }

  outline.add(root, start)
  outline.items[0].end = outline.items.size
  outline
}

fn Outline.add(edit self, node: Node, outer: Position) fails Problem {
  from node
  proved require has_callers(@scopes, outer), outer.parent < @items.size

  claim @whole == old @whole
  claim if succeeds {
    identical(@listing(), (old self).listing() + entries(node, (old self).place(outer)))
  }

  claim if succeeds { (old @items).is_prefix_of(@items) }
  claim if succeeds {
    is_forest(@items, (old @items).size, outer.parent, outer.element_depth)
  }

  claim if succeeds { @scopes.size == (old @scopes).size + copy_count(node) }
  claim (old @scopes).is_prefix_of(@scopes)

  if outer.node_depth >= max_node_depth {
    fail Problem { path: @path_to(outer.waypoint), reason: :too_deep(max_node_depth) }
  }

  var inner = Position { ..outer, node_depth: outer.node_depth + 1 }
  match node.shape {
    :text(text) => _ = @add_item(:text(text), :text, outer)
    :group(nodes) => @add_all(nodes, inner)
    :fragment(name, nodes) => {
      inner.scope = @add_scope(name, outer.scope)
      inner.copies = proof_only(outer.copies + [inner.scope])
      inner.waypoint = @add_waypoint(:fragment(name), outer)
      @add_all(nodes, inner)
    }
    :slot(nodes) => {
      inner.scope = @scopes[outer.scope].caller
      inner.copies = proof_only(outer.copies[..max(outer.copies.size - 1, 0)])
      inner.waypoint = @add_waypoint(:slot, outer)
      @add_all(nodes, inner)
    }
    :element(element) => {
      at = @add_item(:element(element), :element(element.tag), outer)
      if outer.element_depth >= max_element_depth {
        fail @problem(at, :too_deep(max_element_depth))
      }

      inner.parent = at
      inner.waypoint = @items[at].waypoint
      inner.element_depth += 1
      @add_all(element.children, inner)
      @items[at].end = @items.size
    }
  }
}

fn Outline.add_all(edit self, nodes: [Node], position: Position) fails Problem {
  from nodes
  proved require has_callers(@scopes, position), position.parent < @items.size
  spec place = (old self).place(position)

  claim @whole == old @whole
  claim if succeeds {
    identical(@listing(), (old self).listing() + entries_of_first(nodes, nodes.size, place))
  }

  claim if succeeds { (old @items).is_prefix_of(@items) }
  claim if succeeds { is_forest(@items, place.at, place.parent, place.depth) }
  claim if succeeds {
    @scopes.size == (old @scopes).size + copies_in(nodes, nodes.size)
  }

  claim (old @scopes).is_prefix_of(@scopes)

  for done, node in nodes {
    // The outline has grown by just the entries and the copies of the nodes that are done.
    invariant identical(@listing(), (old self).listing() + entries_of_first(nodes, done, place))
    invariant @scopes.size == (old @scopes).size + copies_in(nodes, done)

    @add(node, position)
  }
}

fn Outline.add_item(
  edit self,
  take content: Content,
  take landmark: Landmark,
  position: Position,
) -> Size {
  at = @items.size
  waypoint = @add_waypoint(landmark, position)
  @items.push(Item {
    content,
    parent: position.parent,
    end: at + 1,
    depth: position.element_depth,
    scope: position.scope,
    waypoint,
  })

  at
}

fn Outline.add_waypoint(edit self, take landmark: Landmark, position: Position) -> Size {
  @waypoints.push(Waypoint { landmark, up: position.waypoint })
  @waypoints.size - 1
}

fn Outline.add_scope(edit self, fragment: Str, caller: Size) -> Size {
  from fragment

  edit number = @copy_counts.get_or_insert(fragment, 0)
  number += 1
  @scopes.push(Scope { fragment, number, caller })
  @scopes.size - 1
}

// Returns what goes before the ids of a fragment's copy, as in "card-2-".
internal fn Outline.prefix(self, scope: Size) -> Text {
  "{@scopes[scope].fragment}-{@scopes[scope].number}-"
}

// Returns none for a text, and for the top.
internal fn Outline.tag(self, at: Size) -> Tag? {
  if @items[at].content is :element(element) { element.tag } else { none }
}

// Returns the positions of an item's children.
internal fn Outline.children(self, parent: Size) -> List<Size> {
  var children = List<Size>(), at = parent + 1
  while at < @items[parent].end {
    children.push(at)
    at = @items[at].end
  }

  children
}

// Whether the way from the item at `at` to the one at `other` leaves an element with this tag.
internal fn Outline.leaves(self, at: Size, other: Size, tag: Tag) -> Bool {
  proved require @is_tree(), at < @items.size

  claim result == @is_shut_off(at, other, tag)

  var outer = @items[at].parent
  while outer > 0 and not outer < other < @items[outer].end {
    decreases outer

    // `outer` holds the item, and no nearer element with this tag does.
    invariant outer == 0 or outer < at < @items[outer].end
    invariant every nearer in outer + 1..at {
      not (@has_tag(nearer, tag) and at < @items[nearer].end)
    }

    if @tag(outer) == tag { return true }
    outer = @items[outer].parent
  }

  false
}

// Returns a problem with the path to the item at `at`.
internal fn Outline.problem(self, at: Size, take reason: Reason) -> Problem {
  Problem { path: @path_to(@items[at].waypoint), reason }
}

fn Outline.path_to(self, last: Size?) -> List<Step> {
  var path = List<Step>(), next = last
  while next is some(at) {
    waypoint = @waypoints[at]
    first_sibling = waypoint.up else 0
    number = @waypoints[first_sibling..at].count(other => other == waypoint) + 1
    path.push(Step { landmark: waypoint.landmark, number })
    next = waypoint.up
  }

  path.reverse()
  path
}
