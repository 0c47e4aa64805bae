import wellnested {
  Attribute, Node, Problem, Tag, attribute, element, flag, fragment, group, id, render_part, slot,
  text,
}
import ./helpers { el, is_accepted, nest, outcome, place_for, placed, start_tags }
import ./standard

fn label(name: Str, take children: List<Node> = []) -> Node {
  element(:label, [attribute("for", name)], children)
}

fn input(name: Str) -> Node { element(:input, [id(name)]) }

test "each label points to the field in its own copy" {
  field = fragment("f", [label("x"), input("x")])
  expect outcome(group([field, input("x"), field]))
    == `<label for="f-1-x"></label><input id="f-1-x"><input id="x"><label for="f-2-x"></label><input id="f-2-x">`
}

test "a label can't reach out of its copy, or into another" {
  expect outcome(group([input("x"), fragment("f", [label("x")])]))
    == `f() > label: no id "x" is in scope here`
  expect not is_accepted(group([label("x"), fragment("f", [input("x")])]))
  expect not is_accepted(group([label("f-1-x"), fragment("f", [input("x")])]))
  reaching = element(:label, [attribute("for", "x").on_page()])
  expect outcome(group([input("x"), fragment("f", [reaching])]))
    == "f() > label: a label's field has to be in its own fragment"
}

test "a label finds a field that was passed through another fragment's slot" {
  boxed = fragment("box", [input("x"), slot([input("x")])])
  expect outcome(fragment("f", [label("x"), boxed]))
    == `<label for="f-1-x"></label><input id="box-1-x"><input id="f-1-x">`
}

test "a label has exactly one field" {
  expect is_accepted(el(:label, [text("Name"), el(:b, [el(:input)])]))
  expect is_accepted(label("x", [input("x")]))
  expect is_accepted(fragment("f", [el(:label, [slot([input("x")])])]))
  expect is_accepted(el(:label, [fragment("f", [input("x")])]))
  expect outcome(el(:label)) == "label: this label neither names a field nor holds one"
  expect outcome(el(:label, [el(:input), el(:input)]))
    == "label > input[2]: the label around this is for another field"
  expect not is_accepted(group([label("x", [input("y")]), input("x")]))
  expect outcome(group([label("x"), element(:p, [id("x")])]))
    == `label: the attribute for can't refer to "x", which is the wrong kind of element`
  expect not is_accepted(group([
    label("x"),
    element(:input, [id("x"), attribute("type", "hidden")]),
  ]))
  expect not is_accepted(group([label("x y"), input("x"), input("y")]))
}

test "a label can name or hold each of the standard's fields, and nothing else" {
  tag = each(Tag.all)
  field = element(tag, [id("x")])
  expect is_accepted(group([label("x"), field])) == standard.is_field(tag.name)
  expect is_accepted(el(:label, [field])) == standard.is_field(tag.name)
}

test "lists of references are rewritten and merged, and can include the page's ids" {
  described = element(:input, [
    attribute("aria-describedby", "a b"),
    attribute("aria-describedby", "a").on_page(),
  ])
  expect outcome(group([fragment("f", [described, input("a"), input("b")]), input("a")]))
    .starts_with(`<input aria-describedby="f-1-a f-1-b a">`)
  expect outcome(fragment("f", [
    element(:output, [attribute("for", "a b")]),
    input("a"),
    input("b"),
  ])).starts_with(`<output for="f-1-a f-1-b">`)
}

// Returns an element with this id, of a kind that the attribute `name` may refer to.
fn target_for(name: Str, target: Str) -> Node {
  match name {
    "form" => placed(:form, id(target))
    "list" => placed(:datalist, id(target))
    "headers" => placed(:th, id(target))
    "usemap" => placed(:map, id(target))
    else => element(:input, [id(target), flag("popover")])
  }
}

// Checks that `given`, which refers to "x", follows that id into each copy, and is refused without
// it or if scripts would remove it. `mark` is what's written before the id.
fn follows_its_target(tag: Tag, name: Str, given: Attribute, mark: Str = "") {
  referrer = placed(tag, given)

  // A cell's header has to be in the same table.
  pair = if tag is :td {
    place_for(:td, [element(:td, [given]), element(:th, [id("x")])])
  } else {
    group([referrer, target_for(name, "x")])
  }

  piece = fragment("f", [pair])
  source = render_part(group([piece, target_for(name, "x"), piece]))
  expect start_tags(source).filter_map(written => written.get(name))
    == ["{mark}f-1-x", "{mark}f-2-x"]
  expect render_part(group([fragment("f", [referrer]), target_for(name, "x")])) fails Problem {
    reason: :unknown_id("x"),
    ..,
  }

  hidden = nest([:noscript, :div], [target_for(name, "x")])
  for outside in [referrer, el(:noscript, [referrer])] {
    expect outcome(group([outside, hidden])).ends_with("isn't there when scripts run")
    expect outcome(group([hidden, outside])).ends_with("isn't there when scripts run")
  }
}

test "each attribute that names one id follows it" {
  follows_its_target(:label, "for", attribute("for", "x"))
  follows_its_target(:button, "form", attribute("form", "x"))
  follows_its_target(:input, "list", attribute("list", "x"))
  follows_its_target(:button, "popovertarget", attribute("popovertarget", "x"))
  follows_its_target(:button, "commandfor", attribute("commandfor", "x"))
  follows_its_target(:p, "aria-activedescendant", attribute("aria-activedescendant", "x"))
  follows_its_target(:img, "usemap", attribute("usemap", "#x"), "#")
  follows_its_target(:a, "href", attribute("href", "#x"), "#")
  follows_its_target(:area, "href", attribute("href", "#x"), "#")
  follows_its_target(:link, "href", attribute("href", "#x"), "#")
  follows_its_target(:form, "action", attribute("action", "#x"), "#")
  follows_its_target(:button, "formaction", attribute("formaction", "#x"), "#")
  follows_its_target(:q, "cite", attribute("cite", "#x"), "#")
}

// Only a list may have the same name twice.
test "each attribute that names several ids follows them" {
  follows_its_target(:output, "for", attribute("for", "x x"))
  follows_its_target(:td, "headers", attribute("headers", "x x"))
  follows_its_target(:p, "itemref", attribute("itemref", "x x"))
  follows_its_target(:p, "aria-controls", attribute("aria-controls", "x x"))
  follows_its_target(:p, "aria-describedby", attribute("aria-describedby", "x x"))
  follows_its_target(:p, "aria-details", attribute("aria-details", "x x"))
  follows_its_target(:p, "aria-errormessage", attribute("aria-errormessage", "x x"))
  follows_its_target(:p, "aria-flowto", attribute("aria-flowto", "x x"))
  follows_its_target(:p, "aria-labelledby", attribute("aria-labelledby", "x x"))
  follows_its_target(:p, "aria-owns", attribute("aria-owns", "x x"))
}

test "an attribute that names one id can't name two" {
  given = each(
    attribute("form", "x x"),
    attribute("popovertarget", "x x"),
    attribute("commandfor", "x x"),
    attribute("aria-activedescendant", "x x"),
  )

  expect outcome(group([element(:button, [given]), input("x")]))
    == `button: no id "x x" is in scope here`
}

test "a header has to be a cell, and a map has to be a map" {
  referrer = each(placed(:td, attribute("headers", "x")), placed(:img, attribute("usemap", "#x")))
  expect render_part(group([referrer, input("x")])) fails Problem {
    reason: :wrong_target(_, _),
    ..,
  }

  cells = [element(:td, [attribute("headers", "x")]), element(:td, [id("x")])]
  expect is_accepted(place_for(:td, cells))
}

test "a reference needs a target of the right kind" {
  given = each(attribute("list", "x"), attribute("form", "x"), attribute("popovertarget", "x"))
  expect outcome(element(:input, [given])) == `input: no id "x" is in scope here`
  expect not is_accepted(group([element(:input, [given]), element(:p, [id("x")])]))
  targets = [
    element(:datalist, [id("x")]),
    element(:form, [id("x")]),
    element(:p, [id("x"), flag("popover")]),
  ]
  expect targets.count(target => is_accepted(group([element(:input, [given]), target]))) == 1
}

test "a form that comes back to its own id does so in each copy" {
  form = element(:form, [id("x"), attribute("action", "#x")])
  expect outcome(fragment("f", [form])) == `<form id="f-1-x" action="#f-1-x"></form>`
}

test "an image finds its map, and then can't be in a link" {
  image = element(:img, [attribute("usemap", "#m")])
  expect outcome(fragment("f", [image, element(:map, [id("m")])]))
    == `<img usemap="#f-1-m"><map id="f-1-m"></map>`
  expect not is_accepted(group([el(:a, [image]), element(:map, [id("m")])]))
}

// These spellings are chosen so that generated ids often collide with each other and the page's.
table Spelling | text: Str {
  plain        | "a"
  numbered     | "a-1"
  suffix       | "1-a"
  whole        | "a-1-a"
  bumped       | "a-1-a_"
}

type Piece = field(Spelling) | boxed(Spelling, List<Piece>) | slotted(Spelling, List<Piece>)

// Gives each label and its field the same serial number. `used` has the names in this scope.
fn build(pieces: [Piece], edit used: Set<Spelling>, edit serial: Int) -> List<Node> {
  var nodes = List<Node>()
  for piece in pieces {
    match piece {
      :field(name) => if not used.has(name) {
        used.add(name)
        serial += 1
        mark = attribute("data-serial", "{serial}")
        nodes.insert(0, element(:label, [attribute("for", name.text), mark]))
        nodes.push(element(:input, [id(name.text), mark]))
      }
      :boxed(name, inner) => {
        var own = Set<Spelling>()
        nodes.push(fragment(name.text, build(inner, edit own, edit serial)))
      }
      :slotted(name, inner) => {
        nodes.push(fragment(name.text, [input("a"), slot(build(inner, edit used, edit serial))]))
      }
    }
  }

  nodes
}

test "in the HTML, ids are unique and each label leads to its own field" (pieces: List<Piece>) {
  var used = Set<Spelling>(), serial = 0
  source = render_part(group(build(pieces, edit used, edit serial)))

  var fields = Map<Text, Text>(), labels = List<(Text, Text)>()
  for tag in start_tags(source) {
    mark: Text = tag.get("data-serial") else "none"
    if tag.get("for") is some(wanted) { labels.push((wanted, mark)) }
    if tag.get("id") is some(given) {
      expect not fields.has(given)
      fields[given] = mark
    }
  }

  expect labels.size == serial
  for (wanted, mark) in labels { expect fields.get(wanted) == mark }
}

test "fifty thousand copies of a fragment each get their own id" {
  field = fragment("f", [label("x"), input("x")])
  source = render_part(group(List.filled(50_000, field)))
  expect source.count("<label") == 50_000
  expect source.ends_with(`<label for="f-50000-x"></label><input id="f-50000-x">`)
}
