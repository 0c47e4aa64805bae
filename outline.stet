// Lays a tree out as a list, in the order that it will be written. The later stages loop over that
// list, and only this module knows about the nodes that write nothing, which are groups, fragments
// and slots.

import ./nodes { Element, Node }
import ./problems { Landmark, Problem, Reason, Step }
import ./tags { Tag }

// Browsers put anything that's deeper than this beside its parent, and not inside it.
const max_element_depth = 512

// This counts every kind of node, and keeps the walk within the stack.
const max_node_depth = 4096

// A page is one `html` element, and a part is whatever a `body` may hold. `depth` counts the
// elements that are taken to be around it, which for a part are an `html` and a `body`.
internal table Whole | depth: Size {
  page               | 0
  part               | 2
}

internal type Content = top | element(read Element) | text(Str)

// An element or a text. Its descendants are the items after it, up to `end`, and `depth`
// counts the elements around it. `scope` says whose ids it uses.
internal data Item {
  content: Content,
  parent: Size,
  end: Size,
  depth: Size,
  scope: Size,
  waypoint: Size?,
}

// The page, or one copy of a fragment. `caller` is the scope in which that copy was placed.
data Scope { fragment: Str, number: Int, caller: Size }

internal const page_scope = 0

// One step of a path. Its number is only worked out if there's a problem to report.
data Waypoint { landmark: Landmark, up: Size? }

// The first item is the top, which stands for the document or the body, and is its own parent.
internal type Outline {
  internal readonly whole: Whole,
  internal readonly items: List<Item>,
  waypoints: List<Waypoint> = [],
  scopes: List<Scope>,
  copy_counts: Map<Text, Int> = Map(),
}

// Where the walk has got to.
data Position { parent: Size, scope: Size, waypoint: Size?, element_depth: Size, node_depth: Size }

internal fn Outline.of(root: Node, whole: Whole) -> Outline fails Problem {
  top = Item { content: :top, parent: 0, end: 1, depth: 0, scope: page_scope, waypoint: none }
  page = Scope { fragment: "", number: 0, caller: page_scope }
  var outline = Outline { whole, items: [top], scopes: [page] }

  start = Position {
    parent: 0,
    scope: page_scope,
    waypoint: none,
    element_depth: whole.depth,
    node_depth: 0,
  }

  outline.add(root, start)
  outline.items[0].end = outline.items.size
  outline
}

fn Outline.add(edit self, node: Node, outer: Position) fails Problem {
  from node

  if outer.node_depth >= max_node_depth {
    fail Problem { path: @path_to(outer.waypoint), reason: :too_deep(max_node_depth) }
  }

  var inner = Position { ..outer, node_depth: outer.node_depth + 1 }
  match node.shape {
    :text(text) => _ = @add_item(:text(text), :text, outer)
    :group(nodes) => for child in nodes { @add(child, inner) }
    :fragment(name, nodes) => {
      inner.scope = @add_scope(name, outer.scope)
      inner.waypoint = @add_waypoint(:fragment(name), outer)
      for child in nodes { @add(child, inner) }
    }
    :slot(nodes) => {
      inner.scope = @scopes[outer.scope].caller
      inner.waypoint = @add_waypoint(:slot, outer)
      for child in nodes { @add(child, inner) }
    }
    :element(element) => {
      at = @add_item(:element(element), :element(element.tag), outer)
      if outer.element_depth >= max_element_depth {
        fail @problem(at, :too_deep(max_element_depth))
      }

      inner.parent = at
      inner.waypoint = @items[at].waypoint
      inner.element_depth += 1
      for child in element.children { @add(child, inner) }
      @items[at].end = @items.size
    }
  }
}

fn Outline.add_item(
  edit self,
  take content: Content,
  take landmark: Landmark,
  position: Position,
) -> Size {
  at = @items.size
  waypoint = @add_waypoint(landmark, position)
  @items.push(Item {
    content,
    parent: position.parent,
    end: at + 1,
    depth: position.element_depth,
    scope: position.scope,
    waypoint,
  })

  at
}

fn Outline.add_waypoint(edit self, take landmark: Landmark, position: Position) -> Size {
  @waypoints.push(Waypoint { landmark, up: position.waypoint })
  @waypoints.size - 1
}

fn Outline.add_scope(edit self, fragment: Str, caller: Size) -> Size {
  from fragment

  edit number = @copy_counts.get_or_insert(fragment, 0)
  number += 1
  @scopes.push(Scope { fragment, number, caller })
  @scopes.size - 1
}

// Returns what goes before the ids of a fragment's copy, as in "card-2-".
internal fn Outline.prefix(self, scope: Size) -> Text {
  "{@scopes[scope].fragment}-{@scopes[scope].number}-"
}

// Returns none for a text, and for the top.
internal fn Outline.tag(self, at: Size) -> Tag? {
  if @items[at].content is :element(element) { element.tag } else { none }
}

// Returns the positions of an item's children.
internal fn Outline.children(self, parent: Size) -> List<Size> {
  var children = List<Size>(), at = parent + 1
  while at < @items[parent].end {
    children.push(at)
    at = @items[at].end
  }

  children
}

// Returns a problem with the path to the item at `at`.
internal fn Outline.problem(self, at: Size, take reason: Reason) -> Problem {
  Problem { path: @path_to(@items[at].waypoint), reason }
}

fn Outline.path_to(self, last: Size?) -> List<Step> {
  var path = List<Step>(), next = last
  while next is some(at) {
    waypoint = @waypoints[at]
    first_sibling = waypoint.up else 0
    number = @waypoints[first_sibling..at].count(other => other == waypoint) + 1
    path.push(Step { landmark: waypoint.landmark, number })
    next = waypoint.up
  }

  path.reverse()
  path
}
