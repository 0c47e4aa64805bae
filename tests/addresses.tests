// Which addresses are accepted, in every attribute that takes one. anchors.tests has more on those
// that begin with #.

import wellnested { Node, Problem, attribute, element, id, is_safe_link, render_page, trusted }
import ./helpers { el, is_accepted, link, outcome, page, page_outcome }

test "an address that could run a script is refused, however it's disguised" {
  address = each(
    "javascript:go()",
    " \u{1}JavaScript:go()",
    "java\tscr\nipt\r:go()",
    "data:text/html,x",
    "data:image/svg+xml,x",
  )
  expect not is_safe_link(address)
  expect outcome(link(address)) == "a: the address in href isn't safe"
  expect not is_accepted(element(:form, [attribute("action", address)]))
  expect not is_accepted(element(:button, [attribute("formaction", address)]))
  expect not is_accepted(element(:iframe, [attribute("src", address)]))
  expect not is_accepted(element(:object, [attribute("data", address)]))
}

// Returns a node for each address that an element of a body can have.
fn nodes_with(address: Str) -> List<Node> {
  href = attribute("href", address)
  src = attribute("src", address)
  [
    element(:a, [href]),
    el(:map, [element(:area, [href])]),
    element(:link, [href]),
    element(:form, [attribute("action", address)]),
    element(:button, [attribute("formaction", address)]),
    element(:input, [attribute("formaction", address)]),
    element(:blockquote, [attribute("cite", address)]),
    element(:q, [attribute("cite", address)]),
    element(:ins, [attribute("cite", address)]),
    element(:del, [attribute("cite", address)]),
    element(:video, [attribute("poster", address)]),
    element(:object, [attribute("data", address)]),
    element(:audio, [src]),
    element(:embed, [src]),
    element(:iframe, [src]),
    element(:img, [src]),
    element(:input, [src]),
    element(:script, [src]),
    element(:video, [src]),
    el(:video, [element(:source, [src])]),
    el(:video, [element(:track, [src])]),
  ]
}

// Returns a page for each of those, and one for a `base`.
fn pages_with(address: Str) -> List<Node> {
  base = element(:base, [attribute("href", address)])
  nodes_with(address).map(node => page([], [node])) + [page([base], [])]
}

test "every address of every element is checked" {
  for unsafe in pages_with("javascript:go()") {
    expect render_page(unsafe) fails Problem { reason: :unsafe_address(_), .. }
  }

  for safe in pages_with("/a?b#c") { expect render_page(safe).contains(`="/a?b#c"`) }
}

test "any address that begins with # has to name an id" {
  for dangling in pages_with("#x") {
    expect render_page(dangling) fails Problem { reason: :unknown_id("x"), .. }
  }

  for to_top in pages_with("#") { expect render_page(to_top).contains(`="#"`) }
}

test "under a base that has an address, no other may begin with #" {
  base = element(:base, [attribute("href", each("/", ""))])
  for node in nodes_with(each("#x", " \n#x", "#missing", "#", "#top", "#/inbox", "#:~:text=a")) {
    expect page_outcome(page([base], [node, element(:p, [id("x")])]))
      .ends_with("put this page's path before the #")
  }
}

test "a link may use any of the safe schemes" {
  expect is_safe_link("{each("http", "https", "mailto", "tel", "sms")}:1")
}

test "a scheme that isn't listed is refused, whichever characters it has" {
  expect not is_safe_link(each("view-source:x", "web+app:x", "ms.app:x", "s3:x", "httpx:x"))
}

test "ordinary addresses are accepted" {
  address = each(
    "",
    "/a:b",
    "?q=a:b",
    "10:30.html",
    ":",
    "é:x",
    "HTTPS://a.test/",
    "//a.test",
    "mailto:a@a.test",
  )
  expect is_safe_link(address) and is_accepted(link(address))
}

expect is_accepted(element(:img, [attribute("src", "data:image/png;base64,AAAA")]))
expect is_accepted(element(:a, [trusted("href", "magnet:?xt=1")]))

test "only the programmer can take scripts from another site" {
  address = each(
    "https://a.test/x.js",
    "//a.test/x.js",
    " /\t\\a.test/x.js",
    "\\/a.test/x.js",
    "\\\\a.test/x.js",
  )
  expect not is_accepted(element(:script, [attribute("src", address)]))
  expect page_outcome(page([element(:base, [attribute("href", address)])], []))
    == "html > head > base: the address in href isn't safe"
  expect is_accepted(element(:script, [attribute("src", "/app.js?v=7")]))
  expect is_accepted(element(:script, [trusted("src", "https://a.test/x.js")]))
}
