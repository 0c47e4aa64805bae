// Shorthands for the tests in this folder, which see the package as its users do.

import wellnested { Node, Tag, element, render_part }

pub fn el(tag: Tag, take children: List<Node> = []) -> Node { element(tag, children) }

// Returns a part's HTML, or the message with which it's refused.
pub fn outcome(node: Node) -> Text {
  render_part(node) catch problem { "{problem}" }
}
