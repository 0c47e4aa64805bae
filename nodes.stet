// The tree that callers build. Nothing here is checked until it's rendered, since what an element
// may hold depends on where it ends up.

import ./tags { Tag }

// A piece of a page: an element, some text, or several of those.
pub type Node { internal shape: Shape }

internal type Shape = element(Element) | text(Text) | group(List<Node>)

internal data Element { tag: Tag, children: List<Node> }
