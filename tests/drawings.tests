// The references that a drawing is made from.

import wellnested { Node, Tag, attribute, element, fragment, group, id, trusted }
import ./helpers { el, is_accepted, nest, outcome, page, page_outcome }

const reusers: List<Tag> = [:use, :linearGradient, :radialGradient]

fn pointing(tag: Tag, address: Str) -> Node {
  el(:svg, [element(tag, [attribute("href", address)])])
}

// Returns a drawing in which an element of this kind has this id.
fn defining(tag: Tag, name: Str) -> Node {
  around: List<Tag> = match tag {
    :stop => [:svg, :linearGradient]
    :tspan => [:svg, :text]
    else => [:svg]
  }

  nest(around, [element(tag, [id(name)])])
}

// Returns the kinds of element that can be the "x" which `referrer` names.
fn kinds_for(referrer: Node) -> Text {
  Tag.all
    .filter(
      tag => is_accepted(group([referrer, defining(tag, "x")]))
        or is_accepted(group([referrer, element(tag, [id("x")])]))
    )
    .map(tag => tag.name)
    .sorted()
    .join(" ")
}

test "an icon uses the page's symbol only if it asks for it" {
  sprites = defining(:symbol, "tick")
  icon = fragment("icon", [el(:svg, [element(:use, [attribute("href", "#tick").on_page()])])])
  expect outcome(group([sprites, icon]))
    == `<svg><symbol id="tick"></symbol></svg><svg><use href="#tick"></use></svg>`
  for address in ["#tick", "#top", "//example.com/i.svg#tick", "data:image/svg+xml,x"] {
    expect outcome(group([sprites, fragment("icon", [pointing(:use, address)])]))
      .starts_with("icon() > svg > use: ")
  }

  expect outcome(fragment("icon", [pointing(:use, "/icons.svg#tick")]))
    == `<svg><use href="/icons.svg#tick"></use></svg>`
}

test "a use or a gradient has to name an id, though a link beside it needn't" {
  address = each("#", "#top", "#/inbox", "#!inbox", "#:~:text=word")
  expect outcome(pointing(each(reusers), address)).ends_with("is in scope here")
  expect is_accepted(pointing(:a, address))
}

test "a use or a gradient stays on the site unless it's trusted" {
  tag = each(reusers)
  address = each("https://example.com/i.svg#a", `/\example.com`, "javascript:x")
  expect outcome(pointing(tag, address)) == "svg > {tag.name}: the address in href isn't safe"
  expect is_accepted(el(:svg, [element(tag, [trusted("href", "https://example.com/i.svg#a")])]))
}

test "an href follows its own copy's id, if a browser can reach it" {
  tag = each(reusers)
  pair = [pointing(tag, "#%C3%A9"), defining(tag, "é")]
  expect outcome(group([fragment("f", pair), fragment("f", pair)])).contains(`href="#f-2-%C3%A9"`)
  expect outcome(group([pair[0], el(:noscript, [pair[1]])])).ends_with("when scripts run")
  expect page_outcome(page([element(:base, [attribute("href", "/")])], pair))
    .starts_with("html > body > svg > {tag.name}: the page's base")
}

test "an href has to lead to the right kind of element" {
  expect kinds_for(pointing(:use, "#x"))
    == "circle ellipse g line path polygon polyline rect svg symbol text use"
  expect kinds_for(pointing(:linearGradient, "#x")) == "linearGradient radialGradient"
  expect kinds_for(pointing(:radialGradient, "#x")) == "linearGradient radialGradient"
}
