// The references that a drawing is made from.

import wellnested {
  Attribute, AttributeName, Node, Tag, attribute, element, fragment, group, id, slot, trusted,
}
import ./helpers { el, is_accepted, nest, outcome, page, page_outcome, placed }

const reusers: List<Tag> = [:use, :linearGradient, :radialGradient]

fn pointing(tag: Tag, address: Str) -> Node {
  el(:svg, [element(tag, [attribute("href", address)])])
}

// Returns the kinds of element that can be the "x" which `referrer` names, in HTML or in SVG.
fn kinds_for(referrer: Node) -> Text {
  Tag.all
    .filter(
      tag => is_accepted(group([referrer, placed(tag, id("x"))]))
        or is_accepted(group([referrer, el(:svg, [element(tag, [id("x")])])]))
    )
    .map(tag => tag.name)
    .sorted()
    .join(" ")
}

test "an icon uses the page's symbol only if it asks for it" {
  sprites = placed(:symbol, id("tick"))
  icon = fragment("icon", [el(:svg, [element(:use, [attribute("href", "#tick").on_page()])])])
  expect outcome(group([sprites, icon]))
    == `<svg><symbol id="tick"></symbol></svg><svg><use href="#tick"></use></svg>`
  for address in ["#tick", "#top", "//example.com/i.svg#tick", "data:image/svg+xml,x"] {
    expect outcome(group([sprites, fragment("icon", [pointing(:use, address)])]))
      .starts_with("icon() > svg > use: ")
  }

  expect outcome(fragment("icon", [pointing(:use, "/icons.svg#tick")]))
    == `<svg><use href="/icons.svg#tick"></use></svg>`
}

test "a use or a gradient has to name an id, though a link beside it needn't" {
  address = each("#", "#top", "#/inbox", "#!inbox", "#:~:text=word")
  expect outcome(pointing(each(reusers), address)).ends_with("is in scope here")
  expect is_accepted(pointing(:a, address))
}

test "a use or a gradient stays on the site unless it's trusted" {
  tag = each(reusers)
  address = each("https://example.com/i.svg#a", `/\example.com`, "javascript:x")
  expect outcome(pointing(tag, address)) == "svg > {tag.name}: the address in href isn't safe"
  expect is_accepted(el(:svg, [element(tag, [trusted("href", "https://example.com/i.svg#a")])]))
}

test "an href follows its own copy's id, if a browser can reach it" {
  tag = each(reusers)
  pair = [pointing(tag, "#%C3%A9"), placed(tag, id("é"))]
  expect outcome(group([fragment("f", pair), fragment("f", pair)])).contains(`href="#f-2-%C3%A9"`)
  expect outcome(group([pair[0], el(:noscript, [pair[1]])])).ends_with("when scripts run")
  expect page_outcome(page([element(:base, [attribute("href", "/")])], pair))
    .starts_with("html > body > svg > {tag.name}: the page's base")
}

test "an href has to lead to the right kind of element" {
  expect kinds_for(pointing(:use, "#x"))
    == "circle ellipse g line path polygon polyline rect svg symbol text use"
  expect kinds_for(nest([:svg, :clipPath], [element(:use, [attribute("href", "#x")])]))
    == "circle ellipse line path polygon polyline rect text"
  expect kinds_for(pointing(:linearGradient, "#x")) == "linearGradient radialGradient"
  expect kinds_for(pointing(:radialGradient, "#x")) == "linearGradient radialGradient"
}

const paints: List<AttributeName> = ["fill", "stroke", "clip-path", "mask"]

test "each copy of a logo keeps its own gradient" {
  circle = element(:circle, [attribute("r", "4"), attribute("fill", "URL( '#g' ) red")])
  gradient = element(:linearGradient, [id("g")], [element(:stop, [attribute("offset", "0")])])
  logo = fragment("logo", [el(:svg, [circle, gradient])])
  first = `<svg><circle r="4" fill="url(#logo-1-g) red"></circle><linearGradient id="logo-1-g"><stop offset="0"></stop></linearGradient></svg>`
  expect outcome(group([logo, logo])) == first + first.replace("logo-1-g", "logo-2-g")
}

fn clipped(take paint: Attribute) -> Node {
  el(:svg, [element(:clipPath, [id("a)b")]), element(:rect, [paint])])
}

test "an id is encoded in a url, which a base doesn't affect" {
  drawing = clipped(attribute("clip-path", each("url('#a)b')", "url(#a%29b)")))
  source = `<svg><clipPath id="a)b"></clipPath><rect clip-path="url(#a%29b)"></rect></svg>`
  expect outcome(drawing) == source
  expect page_outcome(page([element(:base, [attribute("href", "/")])], [drawing])).contains(source)
}

test "a url has to name one definition of the right kind" {
  expect outcome(clipped(attribute("fill", "url('#a)b')"))).starts_with("svg > rect: ")
  for value in ["url(#none)", "url(/p.svg#c)", `u\72l(#a%29b)`, "url(#a%29b) url(#a%29b)"] {
    expect outcome(clipped(attribute("clip-path", value))).starts_with("svg > rect: ")
  }

  gradients = "linearGradient radialGradient"
  expect paints.map(name => kinds_for(placed(:rect, attribute(name, "url(#x)"))))
    == [gradients, gradients, "clipPath", "mask"]
}

test "a url may have any letter case, quotes and spaces, and what follows it is kept" {
  quote = each("", "'", "\"")
  outer = each("", " \t\r\n\u{c}")
  inner = each("", " ")
  rest = each("", " rgb(0 0 0) ")
  value = "{each("url", "uRL")}({outer}{quote}{inner}#g{inner}{quote}{outer}){rest}"
  expect outcome(group([
    placed(:rect, attribute("stroke", value)),
    placed(:radialGradient, id("g")),
  ])).starts_with("<svg><rect stroke=\"url(#g){rest}\">")
}

test "any other url is refused, and so is a backslash" {
  value = each(
    "url(g)",
    "url()",
    "url(",
    "url(#g",
    "url('#g)",
    `url('#g")`,
    "url('#g' x)",
    " url(#g)",
    "red URL(#g)",
    "url(#g),Url(//example.com)",
    "var(--a, url(#g))",
    `url(#\67)`,
    `r\65 d`,
  )
  expect outcome(placed(:rect, attribute(each(paints), value))).ends_with("a leading url(#name)")
}

expect outcome(placed(:rect, trusted("fill", "url(/p.svg#g)")))
  == "svg > rect: the attribute fill can't have a backslash, or any url but a leading url(#name)"

test "a paint with no url is written as it's given" {
  value = each("", "none", "#g", " currentColor ", "var(--url)", "é(")
  expect outcome(placed(:rect, attribute("mask", value)))
    == "<svg><rect mask=\"{value}\"></rect></svg>"
}

test "a url is looked for in its own copy, or in the page if it's marked" {
  fill = attribute("fill", "url(#g)")
  gradient = placed(:linearGradient, id("g"))
  expect outcome(group([gradient, fragment("f", [placed(:rect, fill)])]))
    == `f() > svg > rect: no id "g" is in scope here`
  expect outcome(group([gradient, fragment("f", [gradient, placed(:rect, fill.on_page())])]))
    .contains(`fill="url(#g)"`)
  expect outcome(fragment("f", [gradient, placed(:rect, trusted("fill", "url(#g)"))]))
    .contains(`fill="url(#f-1-g)"`)
  for name in ["", "top", "/inbox"] {
    expect outcome(placed(:rect, attribute("fill", "url(#{name})"))).ends_with("is in scope here")
  }
}

test "a url is refused if a browser wouldn't find its target" {
  shape = placed(:rect, attribute("mask", "url(#é)"))
  expect outcome(group([shape, el(:noscript, [placed(:mask, id("é"))])]))
    .ends_with("when scripts run")
  expect outcome(group([shape, placed(:mask, id("é")), element(:p, [id("%C3%A9")])]))
    == `p: a browser would find this in place of the element with the id "é"`
}

// Returns a drawing that's clipped by a `use` of an element of this kind.
fn clipped_by(tag: Tag) -> Node {
  el(:svg, [
    element(tag, [id("t")]),
    element(:clipPath, [id("c")], [element(:use, [attribute("href", "#t")])]),
    element(:rect, [attribute("clip-path", "url(#c)")]),
  ])
}

const wrong_kind = `the attribute href can't refer to "t", which is the wrong kind of element`

test "a use in a clip has to lead straight to a shape or a text" {
  expect outcome(clipped_by(:circle))
    == `<svg><circle id="t"></circle><clipPath id="c"><use href="#t"></use></clipPath><rect clip-path="url(#c)"></rect></svg>`
  expect is_accepted(clipped_by(:text))
  expect outcome(clipped_by(each<Tag>(:g, :symbol, :svg, :use)))
    == "svg > clipPath > use: {wrong_kind}"
}

test "a fragment or a slot doesn't take a use out of its clip, and a mask isn't a clip" {
  target = element(:g, [id("t")])
  reuse = element(:use, [attribute("href", "#t").on_page()])
  cut = fragment("cut", [reuse])
  expect outcome(el(:svg, [target, el(:clipPath, [cut])]))
    == "svg > clipPath > cut() > use: {wrong_kind}"
  expect outcome(el(:svg, [target, fragment("f", [el(:clipPath, [group([slot([reuse])])])])]))
    == "svg > f() > clipPath > #slot > use: {wrong_kind}"
  expect outcome(el(:svg, [target, el(:mask, [cut])]))
    == `<svg><g id="t"></g><mask><use href="#t"></use></mask></svg>`
}

expect is_accepted(nest([:svg, :clipPath], [element(:use, [attribute("href", "/i.svg#t")])]))
