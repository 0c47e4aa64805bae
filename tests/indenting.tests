import html
import wellnested {
  Node, attribute, element, flag, fragment, group, render_page, render_part, script, text,
}
import ./browser
import ./growing { grown_page }
import ./helpers { el, nest, page }

fn is_left_alone(node: Node) -> Bool { render_part(node, :indented) == render_part(node) }

test "blocks get their own lines, and running text stays on one" {
  body = [
    el(:p, [text("a "), el(:b, [text("b")])]),
    fragment("f", [nest([:ul, :li], [text("c")])]),
    el(:form, [nest([:div, :input]), el(:button), el(:button)]),
    el(:pre, [text(" d\n  e")]),
  ]

  expect render_page(page([el(:link), script("go()")], body), :indented) == """
    <!doctype html>
    <html>
      <head>
        <title>T</title>
        <link>
        <script>go()</script>
      </head>
      <body>
        <p>a <b>b</b></p>
        <ul>
          <li>c</li>
        </ul>
        <form>
          <div><input></div>
          <button></button><button></button>
        </form>
        <pre> d
      e</pre>
      </body>
    </html>
    """
}

expect render_part(group([nest([:div, :p]), el(:hr)]), :indented)
  == "<div>\n  <p></p>\n</div>\n<hr>"

test "nothing is added beside text, or anywhere below it or below an inline element" {
  expect is_left_alone(el(:div, [nest([:ul, :li]), fragment("f", [text("x")])]))
  expect is_left_alone(group([text(""), nest([:ul, :li])]))
  expect is_left_alone(nest([:a, :ul, :li]))
  expect is_left_alone(el(:div, [el(:b), script("go()"), el(:b)]))
}

test "a block that may not be shown as one doesn't separate its neighbors" {
  between = each(
    element(:div, [flag("hidden")]),
    element(:div, [flag("popover")]),
    element(:div, [attribute("style", "DISPLAY: inline")]),
    element(:div, [attribute("style", "float: left")]),
    element(:div, [attribute("style", "top: 0; position: absolute")]),
    element(:div, [attribute("style", "all: unset")]),
    element(:div, [attribute("style", "color: red; ALL :initial")]),
    element(:meta, [attribute("itemprop", "x")]),
    el(:dialog),
    el(:div).unindented(),
  )

  expect is_left_alone(el(:div, [el(:b), between, el(:b)]))
}

expect not is_left_alone(element(:div, [attribute("style", "font-size: small")], [el(:p)]))

test "a block that may keep its whitespace is left alone" {
  inner = [nest([:div, :p])]
  expect is_left_alone(element(:div, [attribute("style", "white-space: pre")], inner))
  expect is_left_alone(element(:div, [flag("contenteditable")], inner))
  expect is_left_alone(fragment("f", inner).unindented())
}

test "nothing follows a body that's left alone, since a browser would move it inside" {
  expect render_page(page([], [text("x")]), :indented).ends_with("<body>x</body></html>")
}

// A tag, with the text before it and the elements that are open there.
data Gap { text: Text, tag: Text, open: List<Text> }

fn gaps(source: Str) -> List<Gap> {
  var found = List<Gap>(), open = List<Text>(), pending = ""
  for token in html.tokens(source) {
    match token {
      :text(piece) => pending.add(piece)
      :comment(_) => {}
      :start(tag) => {
        found.push(Gap { text: replace(edit pending, ""), tag: tag.name, open })
        if not html.is_void(tag.name) { open.push(tag.name) }
      }
      :end(name) => {
        found.push(Gap { text: replace(edit pending, ""), tag: name, open })
        _ = open.pop()
      }
    }
  }

  found.push(Gap { text: pending, tag: "", open })
  found
}

// From the default style sheet in the HTML standard.
fn is_shown_as_block(name: Str) -> Bool {
  """
    html head body address article aside blockquote caption col colgroup dd details div dl dt
    fieldset figcaption figure footer form h1 h2 h3 h4 h5 h6 header hgroup hr legend li main menu nav
    ol p pre search section summary table tbody td tfoot th thead tr ul
    """.words()
    .has(name)
}

test "indenting only adds whitespace at the edge of a block, outside all text" (seed: u64) {
  grown = grown_page(seed)
  source = render_page(grown, :indented)
  expect browser.keeps_page(source)

  compact = gaps(render_page(grown))
  indented = gaps(source)
  expect indented.map(gap => gap.tag) == compact.map(gap => gap.tag)
  for at, gap in indented {
    if gap.text == compact[at].text { continue }
    expect compact[at].text == "" and gap.text.is_blank()
    expect gap.open.all(name => is_shown_as_block(name) and name is not "pre" | "p")
    expect gap.open.has("head")
      or is_shown_as_block(gap.tag)
      or is_shown_as_block(indented[at - 1].tag)
  }
}
