// Each attribute that refers to ids follows them into every copy, and needs the right kind of
// target.

import wellnested {
  Attribute, Node, Problem, Tag, attribute, element, flag, fragment, group, id, render_part,
}
import ./helpers { el, input, is_accepted, nest, outcome, place_for, placed, start_tags }

test "lists of references are rewritten and merged, and can include the page's ids" {
  described = element(:input, [
    attribute("aria-describedby", "a b"),
    attribute("aria-describedby", "a").on_page(),
  ])
  expect outcome(group([fragment("f", [described, input("a"), input("b")]), input("a")]))
    .starts_with(`<input aria-describedby="f-1-a f-1-b a">`)
  expect outcome(fragment("f", [
    element(:output, [attribute("for", "a b")]),
    input("a"),
    input("b"),
  ])).starts_with(`<output for="f-1-a f-1-b">`)
}

test "a list of references that comes to nothing is left out" {
  expect outcome(element(:p, [attribute("aria-describedby", " ")])) == "<p></p>"
}

// Returns an element with this id, of a kind that the attribute `name` may refer to.
fn target_for(name: Str, target: Str) -> Node {
  match name {
    "form" => placed(:form, id(target))
    "list" => placed(:datalist, id(target))
    "headers" => placed(:th, id(target))
    "usemap" => placed(:map, id(target))
    else => element(:input, [id(target), flag("popover")])
  }
}

// Checks that `given`, which refers to "x", follows that id into each copy, and is refused without
// it or if scripts would remove it. `mark` is what's written before the id.
fn follows_its_target(tag: Tag, name: Str, given: Attribute, mark: Str = "") {
  referrer = placed(tag, given)

  // A cell's header has to be in the same table.
  pair = if tag is :td {
    place_for(:td, [element(:td, [given]), element(:th, [id("x")])])
  } else {
    group([referrer, target_for(name, "x")])
  }

  piece = fragment("f", [pair])
  source = render_part(group([piece, target_for(name, "x"), piece]))
  expect start_tags(source).filter_map(written => written.get(name))
    == ["{mark}f-1-x", "{mark}f-2-x"]
  expect render_part(group([fragment("f", [referrer]), target_for(name, "x")])) fails Problem {
    reason: :unknown_id("x"),
    ..,
  }

  hidden = nest([:noscript, :div], [target_for(name, "x")])
  for outside in [referrer, el(:noscript, [referrer])] {
    expect outcome(group([outside, hidden])).ends_with("isn't there when scripts run")
    expect outcome(group([hidden, outside])).ends_with("isn't there when scripts run")
  }
}

test "each attribute that names one id follows it" {
  follows_its_target(:label, "for", attribute("for", "x"))
  follows_its_target(:button, "form", attribute("form", "x"))
  follows_its_target(:input, "list", attribute("list", "x"))
  follows_its_target(:button, "popovertarget", attribute("popovertarget", "x"))
  follows_its_target(:button, "commandfor", attribute("commandfor", "x"))
  follows_its_target(:p, "aria-activedescendant", attribute("aria-activedescendant", "x"))
  follows_its_target(:img, "usemap", attribute("usemap", "#x"), "#")
  follows_its_target(:a, "href", attribute("href", "#x"), "#")
  follows_its_target(:area, "href", attribute("href", "#x"), "#")
  follows_its_target(:link, "href", attribute("href", "#x"), "#")
  follows_its_target(:form, "action", attribute("action", "#x"), "#")
  follows_its_target(:button, "formaction", attribute("formaction", "#x"), "#")
  follows_its_target(:q, "cite", attribute("cite", "#x"), "#")
}

// Only a list may have the same name twice.
test "each attribute that names several ids follows them" {
  follows_its_target(:output, "for", attribute("for", "x x"))
  follows_its_target(:td, "headers", attribute("headers", "x x"))
  follows_its_target(:p, "itemref", attribute("itemref", "x x"))
  follows_its_target(:p, "aria-controls", attribute("aria-controls", "x x"))
  follows_its_target(:p, "aria-describedby", attribute("aria-describedby", "x x"))
  follows_its_target(:p, "aria-details", attribute("aria-details", "x x"))
  follows_its_target(:p, "aria-errormessage", attribute("aria-errormessage", "x x"))
  follows_its_target(:p, "aria-flowto", attribute("aria-flowto", "x x"))
  follows_its_target(:p, "aria-labelledby", attribute("aria-labelledby", "x x"))
  follows_its_target(:p, "aria-owns", attribute("aria-owns", "x x"))
}

test "an attribute that names one id can't name two" {
  given = each(
    attribute("form", "x x"),
    attribute("popovertarget", "x x"),
    attribute("commandfor", "x x"),
    attribute("aria-activedescendant", "x x"),
  )

  expect outcome(group([element(:button, [given]), input("x")]))
    == `button: no id "x x" is in scope here`
}

test "a header has to be a cell, and a map has to be a map" {
  referrer = each(placed(:td, attribute("headers", "x")), placed(:img, attribute("usemap", "#x")))
  expect render_part(group([referrer, input("x")])) fails Problem {
    reason: :wrong_target(_, _),
    ..,
  }

  cells = [element(:td, [attribute("headers", "x")]), element(:td, [id("x")])]
  expect is_accepted(place_for(:td, cells))
}

test "a reference needs a target of the right kind" {
  given = each(attribute("list", "x"), attribute("form", "x"), attribute("popovertarget", "x"))
  expect outcome(element(:input, [given])) == `input: no id "x" is in scope here`
  expect not is_accepted(group([element(:input, [given]), element(:p, [id("x")])]))
  targets = [
    element(:datalist, [id("x")]),
    element(:form, [id("x")]),
    element(:p, [id("x"), flag("popover")]),
  ]
  expect targets.count(target => is_accepted(group([element(:input, [given]), target]))) == 1
}

test "a form that comes back to its own id does so in each copy" {
  form = element(:form, [id("x"), attribute("action", "#x")])
  expect outcome(fragment("f", [form])) == `<form id="f-1-x" action="#f-1-x"></form>`
}

test "an image finds its map, and then can't be in a link" {
  image = element(:img, [attribute("usemap", "#m")])
  expect outcome(fragment("f", [image, element(:map, [id("m")])]))
    == `<img usemap="#f-1-m"><map id="f-1-m"></map>`
  expect not is_accepted(group([el(:a, [image]), element(:map, [id("m")])]))
}
