// Shorthands for the tests in this folder, which see the package as its users do.

import html
import wellnested {
  Attribute, Node, Tag, attribute, element, group, id, render_page, render_part, text,
}

pub fn el(tag: Tag, take children: List<Node> = []) -> Node { element(tag, [], children) }

// Returns an element whose children are empty ones with these tags.
pub fn holding(parent: Tag, children: [Tag]) -> Node { el(parent, children.map(tag => el(tag))) }

// Returns an element with this name, or else a text. A `div` holds what it has to in a `dl`.
pub fn child_named(name: Str) -> Node {
  if name == "div" { return holding(:div, [:dt, :dd]) }
  if Tag.from_name(name) is some(tag) { el(tag) } else { text("x") }
}

// Returns these elements, each inside the one before, with `inner` in the last.
pub fn nest(tags: [Tag], take inner: List<Node> = []) -> Node {
  var node = group(inner)
  for tag in reverse tags { node = el(tag, [node]) }
  node
}

// Returns the elements that one with this tag needs around it in a body, with `inner` in the last.
pub fn place_for(tag: Tag, take inner: List<Node>) -> Node { nest(needed_around(tag), inner) }

table needed_around(tag: Tag) -> List<Tag> {
  :area                              => [:map]
  :td or :th                         => [:table, :tbody, :tr]
  :stop                              => [:svg, :linearGradient]
  :tspan                             => [:svg, :text]
  :g or :defs or :symbol or :mask or :clipPath or :use or :text or :desc => [:svg]
  :path or :rect or :circle or :ellipse or :line or :polyline or :polygon => [:svg]
  :linearGradient or :radialGradient => [:svg]
  else                               => []
}

// Returns an element with this attribute, where it may stand.
pub fn placed(tag: Tag, take given: Attribute) -> Node { place_for(tag, [element(tag, [given])]) }

pub fn link(address: Str, take children: List<Node> = []) -> Node {
  element(:a, [attribute("href", address)], children)
}

pub fn input(name: Str) -> Node { element(:input, [id(name)]) }

// Returns a page whose head has a title and then `head`.
pub fn page(take head: List<Node>, take body: List<Node>) -> Node {
  el(:html, [el(:head, [el(:title, [text("T")]), group(head)]), el(:body, body)])
}

// Returns a part's HTML, or the message with which it's refused.
pub fn outcome(node: Node) -> Text {
  render_part(node) catch problem { "{problem}" }
}

pub fn is_accepted(node: Node) -> Bool {
  _ = render_part(node) catch _ { return false }
  true
}

// Returns a page's HTML, or the message with which it's refused.
pub fn page_outcome(node: Node) -> Text {
  render_page(node) catch problem { "{problem}" }
}

pub fn start_tags(source: Str) -> List<html.Tag> {
  var tags = List<html.Tag>()
  for token in html.tokens(source) {
    if token is :start(tag) { tags.push(tag) }
  }

  tags
}
