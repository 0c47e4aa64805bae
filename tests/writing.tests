import html
import wellnested { Node, Problem, Tag, attribute, element, group, render_page, render_part, text }
import ./helpers { el, outcome }

test "a page has a doctype, and a void element has no end tag" {
  page = el(:html, [el(:head, [el(:title, [text("Hi")])]), el(:body, [el(:hr), el(:p)])])
  expect render_page(page)
    == "<!doctype html><html><head><title>Hi</title></head><body><hr><p></p></body></html>"
}

expect outcome(el(:p, [group([text("a"), group([]), el(:b)]), text("c")])) == "<p>a<b></b>c</p>"
expect outcome(text("<b>&amp;")) == "&lt;b&gt;&amp;amp;"
expect outcome(text("a\0b")) == "a\u{fffd}b"

test "text never becomes a tag, and reads back as itself" (first: Text, second: Text) {
  tag = each<Tag>(:p, :textarea)
  var read = "", tags = 0
  for token in html.tokens(render_part(el(tag, [text("."), text(first), text(second)]))) {
    if token is :text(piece) { read.add(piece) } else { tags += 1 }
  }

  expect tags == 2
  expect read == ".{first}{second}".replace("\0", "\u{fffd}")
}

test "an ESC reads back as itself, whatever is around it" (before: Text, after: Text) {
  given = "{before}\u{1b}{after}"
  source = render_part(element(:img, [attribute("alt", given)]))
  expect html.tokens(source) is [:start(tag)] and tag.get("alt") == given.replace("\0", "\u{fffd}")
}

test "an ESC and the text of its reference are kept apart" {
  source = render_part(el(:p, [text("\u{1b}$B&#27;")]))
  expect source == "<p>&#27;$B&amp;#27;</p>"
  expect html.unescape(source) == "<p>\u{1b}$B&#27;</p>"
}

// In ISO-2022-JP, all that's between these two sequences is Japanese text, including the quote that
// ends the first value. So `onerror` would become an attribute.
test "text can't switch a browser to another character set" {
  nodes = [
    element(:img, [attribute("alt", "\u{1b}$B")]),
    text("\u{1b}(B"),
    element(:img, [attribute("alt", " onerror=go() ")]),
  ]

  expect outcome(group(nodes)) == `<img alt="&#27;$B">&#27;(B<img alt=" onerror=go() ">`
}

test "a leading line feed survives in pre and textarea" {
  expect outcome(el(:pre, [text(""), group([text("\nx")])])) == "<pre>\n\nx</pre>"
  expect outcome(el(:textarea, [text("\n")])) == "<textarea>\n\n</textarea>"
  expect outcome(el(:pre, [el(:code, [text("\nx")])])) == "<pre><code>\nx</code></pre>"
  expect outcome(el(:pre, [text("\r\nx")])) == "<pre>&#13;\nx</pre>"
}

fn wrapped(times: Int, wrap: fn(take Node) -> Node, take node: Node = text("x")) -> Node {
  for _ in 0..times { node = wrap(node) }
  node
}

test "elements go as deep as a browser follows them" {
  expect render_part(wrapped(510, inner => el(:div, [inner]))).count("<div>") == 510
  expect render_part(wrapped(511, inner => el(:div, [inner]))) fails Problem {
    reason: :too_deep(512),
    ..,
  }
}

test "a very deep tree is refused before the stack runs out" {
  expect render_part(wrapped(4095, inner => group([inner]))) == "x"
  expect outcome(wrapped(4096, inner => group([inner])))
    == "this is nested more than 4096 levels deep"
}

test "with_class and unindented reach as deep as a tree may go" {
  deepest = wrapped(4095, inner => group([inner]), el(:p))
  expect render_part(deepest.with_class("a")) == `<p class="a"></p>`
  block = wrapped(4094, inner => group([inner]), el(:div, [el(:p)]))
  expect render_part(block.unindented(), :indented) == "<div><p></p></div>"
}

expect Tag.all.all(tag => (tag.holds is :void) == html.is_void(tag.name))
