// The tree that callers build. Nothing here is checked until it's rendered, since what an element
// may hold depends on where it ends up.

// A tree may be of any depth until it's rendered, so this rules out running out of stack too.
must not panic

import ./code { Code }
import ./names { AttributeName }
import ./tags { Tag }

// This counts every kind of node, and keeps each walk of a tree within the stack.
internal const max_node_depth = 4096

// A piece of a page: an element, some text, or several of those.
pub type Node { internal shape: Shape }

internal type Shape =
  | element(Element)
  | text(Text)
  | group(List<Node>)
  | fragment(name: Text, children: List<Node>)
  | slot(List<Node>)

// The contents of a `script` or a `style`. A `script` that holds JSON is a *data block*.
internal type Source = code(Code) | json(Text)

internal data Element {
  tag: Tag,
  attributes: List<Attribute> = [],
  children: List<Node> = [],
  source: Source? = none,
  keeps_whitespace: Bool = false,
}

// A flag that's off isn't present, and `Node.of` drops it. A trusted value came from a Code.
pub type Attribute {
  internal name: AttributeName,
  internal value: Text,
  internal is_present: Bool = true,
  internal is_trusted: Bool = false,
  internal is_on_page: Bool = false,
}

// Makes an id one of the page's own, even in a fragment, so that it's written as it is. On a
// reference, such as `form` or an `href` of "#top", it says that one of the page's ids is meant.
pub fn Attribute.on_page(take self) -> Attribute { Attribute { ..self, is_on_page: true } }

internal fn Node.of(take element: Element) -> Node {
  element.attributes.retain(attribute => attribute.is_present)
  Node { shape: :element(element) }
}

// Returns the value of the first attribute with this name.
internal fn Element.get(self, name: Str) -> Str? {
  found = try @attributes.first_where(attribute => attribute.name.text == name)
  found.value
}

internal fn Element.has(self, name: Str) -> Bool { @get(name) is not none }

internal fn Element.is_hidden_input(self) -> Bool {
  @tag is :input and @get("type") is some(kind) and kind.equals_no_case_ascii("hidden")
}

// Adds classes to an element, or to each outermost element of anything else. They're merged with
// those that it has.
pub fn Node.with_class(take self, classes: Str) -> Node {
  @edit_outermost(max_node_depth, (edit element) => element.attributes.push(Attribute {
    name: "class",
    value: classes,
  }))

  self
}

// Keeps indenting out of an element, or out of each outermost element of anything else, and stops
// it from counting as a block. Use it where a style sheet makes a block inline, hidden or
// preformatted.
pub fn Node.unindented(take self) -> Node {
  @edit_outermost(max_node_depth, (edit element) => element.keeps_whitespace = true)
  self
}

// Goes down at most `levels`. An element below `max_node_depth` needs no change, since any tree
// that has it will be refused.
fn Node.edit_outermost(edit self, levels: Size, change: fn(edit Element)) {
  require levels <= max_node_depth
  decreases levels

  if levels == 0 { return }
  match edit @shape {
    :element(element) => change(edit element)
    :text(_) => {}
    :group(children) | :fragment(_, children) | :slot(children) => {
      for edit child in children { child.edit_outermost(levels - 1, change) }
    }
  }
}
