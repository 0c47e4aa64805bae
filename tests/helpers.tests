// Shorthands for the tests in this folder, which see the package as its users do.

import wellnested { Node, Tag, element, group, render_page, render_part, text }

pub fn el(tag: Tag, take children: List<Node> = []) -> Node { element(tag, [], children) }

// Returns a part's HTML, or the message with which it's refused.
pub fn outcome(node: Node) -> Text {
  render_part(node) catch problem { "{problem}" }
}

// Returns these elements, each inside the one before, with `inner` in the last.
pub fn nest(tags: [Tag], take inner: List<Node> = []) -> Node {
  var node = group(inner)
  for tag in reverse tags { node = el(tag, [node]) }
  node
}

pub fn is_accepted(node: Node) -> Bool {
  _ = render_part(node) catch _ { return false }
  true
}

// Returns a page's HTML, or the message with which it's refused.
pub fn page_outcome(node: Node) -> Text {
  render_page(node) catch problem { "{problem}" }
}

// Returns a page whose head has a title and then `head`.
pub fn page(take head: List<Node>, take body: List<Node>) -> Node {
  el(:html, [el(:head, [el(:title, [text("T")]), group(head)]), el(:body, body)])
}
