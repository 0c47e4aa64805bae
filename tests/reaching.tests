// An id can be in the tree and still be out of a browser's reach. These tests check that a
// reference to one is refused, and that no other is.

import wellnested { Attribute, Node, attribute, element, fragment, group, id, trusted }
import ./helpers { el, is_accepted, link, nest, outcome, page, page_outcome, place_for }

fn with_skip_link(take base: Node, address: Str) -> Text {
  body = [link(address), element(:main, [id("content")])]
  page_outcome(page([base], body))
}

test "a skip link is refused if a base would take it to another page" {
  base = element(:base, [attribute("href", "/")])
  expect with_skip_link(base, each("#content", "#top"))
    == "html > body > a: the page's base can send the address in href to another page, so put this page's path before the #"
  expect with_skip_link(base, "/docs#content").contains(`<a href="/docs#content">`)
  expect with_skip_link(element(:base, [attribute("target", "_blank")]), "#content")
    .contains(`<a href="#content">`)
}

test "a base counts wherever it stands, and even for a trusted address" {
  base = fragment("f", [element(:base, [attribute("href", "/")])])
  expect page_outcome(page([element(:link, [trusted("href", "#")]), base], []))
    .starts_with("html > head > link: the page's base")
}

test "a base doesn't affect a usemap, or its own address" {
  body = [element(:img, [attribute("usemap", "#m")]), element(:map, [id("m")])]
  expect page_outcome(page([element(:base, [attribute("href", each("/", "#", "#m"))])], body))
    .contains(`<img usemap="#m">`)
}

test "a reference may lead out of a noscript, within one or to one" {
  referrer = link("#x")
  target = element(:p, [id("x")])
  expect is_accepted(group([el(:noscript, [referrer]), target]))
  expect is_accepted(el(:noscript, [nest([:div, :p], [referrer]), el(:div, [target])]))
  expect is_accepted(group([referrer, element(:noscript, [id("x")])]))
  expect is_accepted(element(:noscript, [id("x")], [referrer]))
}

test "a noscript can't refer to what it holds" {
  expect outcome(element(:noscript, [attribute("aria-owns", "x")], [element(:p, [id("x")])]))
    .starts_with(`noscript: "x" is in a noscript`)
}

test "a cell's header can't be in another table" {
  header = element(:th, [id("h")])
  second = place_for(:td, [element(:td, [attribute("headers", "h")])])
  why = `the header "h" is in another table, where a browser doesn't look`
  expect outcome(group([place_for(:td, [header]), second])) == "table[2] > tbody > tr > td: {why}"
  expect outcome(place_for(:td, [header, el(:td, [second])]))
    == "table > tbody > tr > td > table > tbody > tr > td: {why}"
}

test "a header is accepted just if its nearest table is its cell's" {
  header = each(0..7)
  referrer = each(0..7)
  var given = List.filled(7, List<Attribute>())
  given[header].push(id("h"))
  given[referrer].push(attribute("headers", "h"))

  // Cell 1 holds a table of cells 2 and 3, and cells 5 and 6 are in a later one.
  table_numbers = [1, 1, 2, 2, 1, 3, 3]
  cells = given.map(attributes => element(:td, attributes))
  first = el(:table, [
    nest([:thead, :tr], [cells[0]]),
    nest([:tbody, :tr], [element(:td, given[1], [place_for(:td, cells[2..4])]), cells[4]]),
  ])

  expect is_accepted(group([first, place_for(:td, cells[5..])]))
    == (table_numbers[header] == table_numbers[referrer])
}
