// Says, for claims, where each element and text of a tree stands: in which order, inside what, and
// in which copy of a fragment. Nothing here runs. `Outline.of` is proved to agree with it.

import ./nodes { Node }
import ./outline { Content }

// An element or a text. Its descendants are the entries after it, up to `end`. `scope` is 0 for
// the page, and the copies of fragments are numbered from 1, in the order of the page.
internal spec data Entry { content: Content, parent: Int, end: Int, depth: Int, scope: Int }

// Where a node begins. `copies` lists the copies of fragments that it's in, outermost first.
internal spec data Place { at: Int, parent: Int, depth: Int, copies: List<Int>, next_copy: Int }

// Lists the top, and then all that's in `root`, which has `depth` elements around it.
internal spec fn listing_of(root: Node, depth: Int) -> [Entry] {
  inner = entries(root, Place { at: 1, parent: 0, depth, copies: [], next_copy: 1 })
  [Entry { content: :top, parent: 0, end: 1 + inner.size, depth: 0, scope: 0 }] + inner
}

internal spec fn entries(node: Node, place: Place) -> [Entry] {
  match node.shape {
    :text(text) => [entry_at(place, :text(text), 0)]
    :element(element) => {
      inside = Place { ..place, at: place.at + 1, parent: place.at, depth: place.depth + 1 }
      inner = entries_of_first(element.children, element.children.size, inside)
      [entry_at(place, :element(element), inner.size)] + inner
    }
    :group(nodes) => entries_of_first(nodes, nodes.size, place)
    :fragment(_, nodes) => {
      copies = place.copies + [place.next_copy]
      entries_of_first(nodes, nodes.size, Place { ..place, copies, next_copy: place.next_copy + 1 })
    }
    :slot(nodes) => {
      copies = place.copies[..max(place.copies.size - 1, 0)]
      entries_of_first(nodes, nodes.size, Place { ..place, copies })
    }
  }
}

// The entries of the first `count` of these siblings.
internal spec fn entries_of_first(nodes: [Node], count: Int, place: Place) -> [Entry] {
  if count <= 0 or count > nodes.size { return [] }

  before = entries_of_first(nodes, count - 1, place)
  next_copy = place.next_copy + copies_in(nodes, count - 1)
  before + entries(nodes[count - 1], Place { ..place, at: place.at + before.size, next_copy })
}

spec fn entry_at(place: Place, content: Content, descendants: Int) -> Entry {
  Entry {
    content,
    parent: place.parent,
    end: place.at + 1 + descendants,
    depth: place.depth,
    scope: place.copies.last() else 0,
  }
}

// How many fragments there are in a node, at any depth.
internal spec fn copy_count(node: Node) -> Int {
  match node.shape {
    :text(_) => 0
    :element(element) => copies_in(element.children, element.children.size)
    :group(nodes) | :slot(nodes) => copies_in(nodes, nodes.size)
    :fragment(_, nodes) => 1 + copies_in(nodes, nodes.size)
  }
}

internal spec fn copies_in(nodes: [Node], count: Int) -> Int {
  if count <= 0 or count > nodes.size { return 0 }
  copies_in(nodes, count - 1) + copy_count(nodes[count - 1])
}
