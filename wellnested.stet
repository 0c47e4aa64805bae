// Assembles HTML pages from elements and reusable fragments. Build a tree of Nodes, and then call
// `render_page`, which returns the HTML or fails with the path to what's wrong.

pub module

import ./addresses
import ./attributes { check_attributes }
import ./code
import ./ids { Ids }
import ./indenting
import ./json_checking { check_json }
import ./loops { check_loops }
import ./names
import ./nesting { check_nesting }
import ./nodes { Element }
import ./order { check_order }
import ./outline { Outline, Whole }
import ./problems
import ./reading { reads_as_planned }
import ./references { Resolution }
import ./rules { is_rendering, rules_follow }
import ./tags
import ./writer { Plan }

pub type Node = nodes.Node
pub type Attribute = nodes.Attribute
pub type AttributeName = names.AttributeName
pub type Code = code.Code
pub type Tag = tags.Tag
pub type Category = tags.Category
pub type Contents = tags.Contents
pub type Layout = indenting.Layout
pub type Problem = problems.Problem
pub type Step = problems.Step
pub type Landmark = problems.Landmark
pub type Reason = problems.Reason

pub fn element(
  tag: Tag,
  take attributes: List<Attribute> = [],
  take children: List<Node> = [],
) -> Node {
  Node.of(Element { tag, attributes, children })
}

// A `script` element with this code in it. For one that has a `src`, use `element`.
pub fn script(take source: Code, take attributes: List<Attribute> = []) -> Node {
  Node.of(Element { tag: :script, attributes, source: :code(source) })
}

// A `script` element that holds JSON from anywhere, for a script or a search engine to read. Its
// `type` is application/json, unless it's given another JSON type.
pub fn data_block(take json: Text, take attributes: List<Attribute> = []) -> Node {
  // A browser would run a script that had no type.
  claim result.shape is :element(block)
    and block.tag is :script
    and block.source is some(:json(held))
    and held == old json
    and any given in block.attributes { given.name.text == "type" }

  if not attributes.any(given => given.is_present and given.name.text == "type") {
    attributes.insert(0, attribute("type", "application/json"))
  }

  Node.of(Element { tag: :script, attributes, source: :json(json) })
}

// A `style` element with these rules in it.
pub fn style_sheet(take rules: Code, take attributes: List<Attribute> = []) -> Node {
  Node.of(Element { tag: :style, attributes, source: :code(rules) })
}

// Text from anywhere. It's escaped when it's written.
pub fn text(take content: Text) -> Node { Node { shape: :text(content) } }

// Several nodes that stand where one is expected. An empty group writes nothing.
pub fn group(take children: List<Node>) -> Node { Node { shape: :group(children) } }

// A reusable piece with ids of its own. Wherever it's placed, and however often, each copy's ids
// are written with the fragment's name and the copy's number, as in "card-2-title".
pub fn fragment(take name: Text, take children: List<Node>) -> Node {
  Node { shape: :fragment(name, children) }
}

// Nodes that a fragment was given by its caller. Their ids stay the caller's, so they can't clash
// with the fragment's own.
pub fn slot(take children: List<Node>) -> Node { Node { shape: :slot(children) } }

// An attribute whose value may come from anywhere. It's escaped when it's written. One that refers
// to ids, such as `for`, `aria-describedby`, a `fill` of `url(#name)` or an address that begins
// with #, means the ids of its own fragment, and is rewritten along with them.
pub fn attribute(take name: AttributeName, take value: Text) -> Attribute {
  Attribute { name, value }
}

// An attribute such as `disabled`, which is either there or not.
pub fn flag(take name: AttributeName, is_on: Bool = true) -> Attribute {
  Attribute { name, value: "", is_present: is_on }
}

// Classes, separated by whitespace. An element's class lists are merged into one.
pub fn class(take classes: Text) -> Attribute { attribute("class", classes) }

// An id, which has to be unique in its fragment, or on the page if it's in none.
pub fn id(take name: Text) -> Attribute { attribute("id", name) }

// An attribute that outside text mustn't fill: an event handler, a `srcdoc`, the address of a
// script, a `use` or a gradient on another site, or a link whose scheme isn't http, https, mailto,
// tel or sms.
pub fn trusted(take name: AttributeName, value: Code) -> Attribute {
  Attribute { name, value: value.text, is_trusted: true }
}

// Whether an address will be accepted as a link's `href`. Ask this of one that a visitor gave,
// since one bad link has the whole page refused. An address that begins with # isn't safe, as it
// may have to name an id.
pub fn is_safe_link(address: Str) -> Bool {
  addresses.has_safe_scheme(address) and not addresses.as_read(address).starts_with("#")
}

// Returns a whole document, with its doctype. `root` has to come to one `html` element.
pub fn render_page(root: Node, layout: Layout = :compact) -> Text fails Problem {
  // The HTML spells out `root`, and keeps the rules in rules.stet. That a good page is accepted is
  // only tested.
  claim if succeeds { is_rendering(result, root, :page, layout) }

  render(root, :page, layout)
}

// Returns markup that's fit to be the contents of a `body`.
pub fn render_part(root: Node, layout: Layout = :compact) -> Text fails Problem {
  claim if succeeds { is_rendering(result, root, :part, layout) }

  render(root, :part, layout)
}

fn render(root: Node, whole: Whole, layout: Layout) -> Text fails Problem {
  claim if succeeds { is_rendering(result, root, whole, layout) }

  outline = Outline.of(root, whole)
  check_nesting(outline)
  check_order(outline)
  check_attributes(outline)
  check_json(outline)
  assigned = Ids.assign(outline)
  Resolution { rewrites, drawn } = references.resolve(outline, assigned)
  check_loops(outline, drawn)
  breaks = indenting.find_breaks(outline, layout)
  plan = Plan { outline, rewrites, breaks }
  proof rules_follow(plan, assigned)
  proof reads_as_planned(plan)
  writer.write(plan)
}
