// Each label has one field, and finds it in its own copy of a fragment.

import wellnested { Node, Tag, attribute, element, fragment, group, id, render_part, slot, text }
import ./helpers { el, input, is_accepted, outcome, start_tags }
import ./standard

fn label(name: Str, take children: List<Node> = []) -> Node {
  element(:label, [attribute("for", name)], children)
}

test "each label points to the field in its own copy" {
  field = fragment("f", [label("x"), input("x")])
  expect outcome(group([field, input("x"), field]))
    == `<label for="f-1-x"></label><input id="f-1-x"><input id="x"><label for="f-2-x"></label><input id="f-2-x">`
}

test "a label can't reach out of its copy, or into another" {
  expect outcome(group([input("x"), fragment("f", [label("x")])]))
    == `f() > label: no id "x" is in scope here`
  expect not is_accepted(group([label("x"), fragment("f", [input("x")])]))
  expect not is_accepted(group([label("f-1-x"), fragment("f", [input("x")])]))
  reaching = element(:label, [attribute("for", "x").on_page()])
  expect outcome(group([input("x"), fragment("f", [reaching])]))
    == "f() > label: a label's field has to be in its own fragment"
}

test "a label finds a field that was passed through another fragment's slot" {
  boxed = fragment("box", [input("x"), slot([input("x")])])
  expect outcome(fragment("f", [label("x"), boxed]))
    == `<label for="f-1-x"></label><input id="box-1-x"><input id="f-1-x">`
}

test "a label has exactly one field" {
  expect is_accepted(el(:label, [text("Name"), el(:b, [el(:input)])]))
  expect is_accepted(label("x", [input("x")]))
  expect is_accepted(fragment("f", [el(:label, [slot([input("x")])])]))
  expect is_accepted(el(:label, [fragment("f", [input("x")])]))
  expect outcome(el(:label)) == "label: this label neither names a field nor holds one"
  expect outcome(el(:label, [el(:input), el(:input)]))
    == "label > input[2]: the label around this is for another field"
  expect not is_accepted(group([label("x", [input("y")]), input("x")]))
  expect outcome(group([label("x"), element(:p, [id("x")])]))
    == `label: the attribute for can't refer to "x", which is the wrong kind of element`
  expect not is_accepted(group([
    label("x"),
    element(:input, [id("x"), attribute("type", "hidden")]),
  ]))
  expect not is_accepted(group([label("x y"), input("x"), input("y")]))
}

test "a label's empty for is a name like any other" {
  expect outcome(group([label(""), el(:input)])) == `label: no id "" is in scope here`
}

test "a label can name or hold each of the standard's fields, and nothing else" {
  tag = each(Tag.all)
  field = element(tag, [id("x")])
  expect is_accepted(group([label("x"), field])) == standard.is_field(tag.name)
  expect is_accepted(el(:label, [field])) == standard.is_field(tag.name)
}

test "a label's field can only be in a noscript that the label is in" {
  caption = label("q", [text("Q")])
  expect outcome(group([caption, el(:noscript, [input("q")])]))
    == `label: "q" is in a noscript that this isn't in, so it isn't there when scripts run`
  expect outcome(el(:label, [el(:noscript, [input("q")])]))
    == "label: this label's field is in a noscript, so it isn't there when scripts run"
  expect outcome(el(:noscript, [caption, input("q")]))
    == `<noscript><label for="q">Q</label><input id="q"></noscript>`
}

// These spellings are chosen so that generated ids often collide with each other and the page's.
table Spelling | text: Str {
  plain        | "a"
  numbered     | "a-1"
  suffix       | "1-a"
  whole        | "a-1-a"
  bumped       | "a-1-a_"
}

type Piece = field(Spelling) | boxed(Spelling, List<Piece>) | slotted(Spelling, List<Piece>)

// Gives each label and its field the same serial number. `used` has the names in this scope.
fn build(pieces: [Piece], edit used: Set<Spelling>, edit serial: Int) -> List<Node> {
  var nodes = List<Node>()
  for piece in pieces {
    match piece {
      :field(name) => if not used.has(name) {
        used.add(name)
        serial += 1
        mark = attribute("data-serial", "{serial}")
        nodes.insert(0, element(:label, [attribute("for", name.text), mark]))
        nodes.push(element(:input, [id(name.text), mark]))
      }
      :boxed(name, inner) => {
        var own = Set<Spelling>()
        nodes.push(fragment(name.text, build(inner, edit own, edit serial)))
      }
      :slotted(name, inner) => {
        nodes.push(fragment(name.text, [input("a"), slot(build(inner, edit used, edit serial))]))
      }
    }
  }

  nodes
}

test "in the HTML, ids are unique and each label leads to its own field" (pieces: List<Piece>) {
  var used = Set<Spelling>(), serial = 0
  source = render_part(group(build(pieces, edit used, edit serial)))

  var fields = Map<Text, Text>(), labels = List<(Text, Text)>()
  for tag in start_tags(source) {
    mark: Text = tag.get("data-serial") else "none"
    if tag.get("for") is some(wanted) { labels.push((wanted, mark)) }
    if tag.get("id") is some(given) {
      expect not fields.has(given)
      fields[given] = mark
    }
  }

  expect labels.size == serial
  for (wanted, mark) in labels { expect fields.get(wanted) == mark }
}

test "fifty thousand copies of a fragment each get their own id" {
  field = fragment("f", [label("x"), input("x")])
  source = render_part(group(List.filled(50_000, field)))
  expect source.count("<label") == 50_000
  expect source.ends_with(`<label for="f-50000-x"></label><input id="f-50000-x">`)
}
