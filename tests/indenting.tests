import html
import wellnested {
  Node, attribute, element, flag, fragment, group, render_page, render_part, script, text,
}
import ./browser
import ./growing { grown_page }
import ./helpers { el, nest, page }

fn is_left_alone(node: Node) -> Bool { render_part(node, :indented) == render_part(node) }

test "blocks get their own lines, and running text stays on one" {
  body = [
    el(:p, [text("a "), el(:b, [text("b")])]),
    fragment("f", [nest([:ul, :li], [text("c")])]),
    el(:form, [nest([:div, :input]), el(:button), el(:button)]),
    el(:pre, [text(" d\n  e")]),
  ]

  expect render_page(page([el(:link), script("go()")], body), :indented) == """
    <!doctype html>
    <html>
      <head>
        <title>T</title>
        <link>
        <script>go()</script>
      </head>
      <body>
        <p>a <b>b</b></p>
        <ul>
          <li>c</li>
        </ul>
        <form>
          <div><input></div>
          <button></button><button></button>
        </form>
        <pre> d
      e</pre>
      </body>
    </html>
    """
}

expect render_part(group([nest([:div, :p]), el(:hr)]), :indented)
  == "<div>\n  <p></p>\n</div>\n<hr>"

test "a legend's headings get their own lines, and a datalist's options don't" {
  legend = nest([:legend, :hgroup, :h2], [text("x")])
  options = el(:datalist, [el(:option, [text("a")]), el(:option, [text("b")])])
  expect render_part(el(:fieldset, [legend, options]), :indented) == """
    <fieldset>
      <legend>
        <hgroup>
          <h2>x</h2>
        </hgroup>
      </legend>
      <datalist><option>a</option><option>b</option></datalist>
    </fieldset>
    """
}

test "nothing is added beside text, or anywhere below it or below an inline element" {
  expect is_left_alone(el(:div, [nest([:ul, :li]), fragment("f", [text("x")])]))
  expect is_left_alone(group([text(""), nest([:ul, :li])]))
  expect is_left_alone(nest([:a, :ul, :li]))
  expect is_left_alone(el(:div, [el(:b), script("go()"), el(:b)]))
}

test "a block that may not be shown as one doesn't separate its neighbors" {
  between = each(
    element(:div, [flag("hidden")]),
    element(:div, [flag("popover")]),
    element(:div, [attribute("style", "DISPLAY: inline")]),
    element(:div, [attribute("style", "float: left")]),
    element(:div, [attribute("style", "top: 0; position: absolute")]),
    element(:div, [attribute("style", "all: unset")]),
    element(:div, [attribute("style", "color: red; ALL :initial")]),
    element(:div, [attribute("style", "/* reset */ all: unset")]),
    element(:div, [attribute("style", `d\69splay: inline`)]),
    element(:meta, [attribute("itemprop", "x")]),
    el(:dialog),
    el(:div).unindented(),
  )

  expect is_left_alone(el(:div, [el(:b), between, el(:b)]))
}

// Each of these takes a block out of the flow, makes it inline or has it keep its whitespace.
table Declaration | property: Str          | value: Str {
  display         | "display"              | "inline"
  float           | "float"                | "left"
  position        | "position"             | "absolute"
  reset           | "all"                  | "unset"
  spaces          | "white-space"          | "pre"
  collapse        | "white-space-collapse" | "preserve"
  editable        | "-webkit-user-modify"  | "read-write-plaintext-only"
}

// Returns the ways of writing a property's name that CSS takes for the same.
fn spellings_of(name: Str) -> List<Text> {
  var spellings: List<Text> = [name, name.upper_ascii()]
  for at, letter in name.bytes {
    spellings.push("{name[..at]}\\{Int(letter).hex(6)}{name[at + 1..]}")
  }

  spellings
}

test "a style that changes the flow is noticed, however CSS lets it be written" {
  declaration = each(Declaration.all)
  for name in spellings_of(declaration.property) {
    for earlier in ["", "color: red;", "background: url(a:b;c);"] {
      for gap in ["", " \t\r\n\u{c}", "/**/", "/* a; b: c */"] {
        style = "{earlier}{gap}{name}{gap}:{gap}{declaration.value}"
        block = element(:div, [attribute("style", style)], [el(:p)])
        expect (style, is_left_alone(el(:div, [el(:b), block, el(:b)]))) == (style, true)
      }
    }
  }
}

// What CSS reads or skips as one item of a style, so that a declaration may begin straight after.
// An at-rule or a nested rule ends with its block, and a browser recovers from what it can't read.
const style_items: List<Text> = [
  ";",
  "color: red;",
  "nonsense;",
  `content: "a;b:}";`,
  `--x: {a;b:c};`,
  "grid-area: [a;b];",
  "@import 'a:b';",
  `@x{}`,
  `@media (width: 1px) { color: black; }`,
  `@layer a { @layer b { top: 0 } }`,
  `b { color: red }`,
  `&:hover{}`,
]

test "a declaration is noticed after any items that CSS lets come before it" {
  declaration = each(Declaration.all)
  for first in style_items {
    for second in style_items {
      for gap in ["", "\n"] {
        style = "{first}{gap}{second}{gap}{declaration.property}:{declaration.value}"
        block = element(:div, [attribute("style", style)], [el(:p)])
        expect (style, is_left_alone(el(:div, [el(:b), block, el(:b)]))) == (style, true)
      }
    }
  }
}

expect not is_left_alone(element(:div, [attribute("style", "font-size: small")], [el(:p)]))

fn split_word(style: Str) -> Node {
  middle = element(:div, [attribute("style", style)], [el(:b, [text("break")])])
  el(:div, [el(:b, [text("un")]), middle, el(:b, [text("able")])])
}

test "an element whose style has a brace doesn't count as a block" {
  style = each(`@media print { color: black } all: unset`, `@x{}ALL :initial`, `--x: {a}`, `{`, `}`)
  expect render_part(split_word(style), :indented)
    == "<div><b>un</b><div style=\"{style}\"><b>break</b></div><b>able</b></div>"
  expect render_part(split_word("color: red"), :indented) == """
    <div>
      <b>un</b>
      <div style="color: red"><b>break</b></div>
      <b>able</b>
    </div>
    """
}

test "a block that may keep its whitespace is left alone" {
  inner = [nest([:div, :p])]
  expect is_left_alone(element(:div, [attribute("style", "white-space: pre")], inner))
  expect is_left_alone(element(:div, [flag("contenteditable")], inner))
  expect is_left_alone(fragment("f", inner).unindented())
}

test "nothing follows a body that's left alone, since a browser would move it inside" {
  expect render_page(page([], [text("x")]), :indented).ends_with("<body>x</body></html>")
}

// An element of the HTML. `number` is the position of its start tag among all the tags.
data Seen { name: Text, number: Int, is_block: Bool }

// A tag of an element, with the text before it and the elements that are open there.
data Gap { text: Text, tag: Seen, open: List<Seen> }

fn gaps(source: Str) -> List<Gap> {
  var found = List<Gap>(), open = List<Seen>(), pending = ""
  for token in html.tokens(source) {
    match token {
      :text(piece) => pending.add(piece)
      :comment(_) => {}
      :start(tag) => {
        seen = Seen { name: tag.name, number: found.size, is_block: stays_a_block(tag) }
        found.push(Gap { text: replace(edit pending, ""), tag: seen, open })
        if not html.is_void(tag.name) { open.push(seen) }
      }
      :end(name) => {
        seen = open.last() else panic("{name} isn't open")
        found.push(Gap { text: replace(edit pending, ""), tag: seen, open })
        _ = open.pop()
      }
    }
  }

  found.push(Gap { text: pending, tag: Seen { name: "", number: -1, is_block: false }, open })
  found
}

// Of the styles on the random pages, only a color leaves a block as it is.
fn stays_a_block(tag: html.Tag) -> Bool {
  is_shown_as_block(tag.name)
    and ["hidden", "popover", "contenteditable", "data-unindented"].all(
      name => tag.get(name) is none
    )
    and (tag.get("style") else "color").starts_with("color")
}

// From the default style sheet in the HTML standard.
fn is_shown_as_block(name: Str) -> Bool {
  """
    html head body address article aside blockquote caption col colgroup dd details div dl dt
    fieldset figcaption figure footer form h1 h2 h3 h4 h5 h6 header hgroup hr legend li main menu nav
    ol p pre search section summary table tbody td tfoot th thead tr ul
    """.words()
    .has(name)
}

test "indenting only adds whitespace at the edge of a block, outside all text" (seed: u64) {
  grown = grown_page(seed)
  source = render_page(grown, :indented)
  expect browser.keeps_page(source)

  compact = gaps(render_page(grown))
  indented = gaps(source)
  expect indented.map(gap => gap.tag) == compact.map(gap => gap.tag)
  with_text = compact.filter(gap => gap.text != "").filter_map(gap => gap.open.last())
  for at, gap in indented {
    if gap.text == compact[at].text { continue }
    expect compact[at].text == "" and gap.text.is_blank()
    expect gap.open.all(seen => seen.is_block and seen.name is not "pre" | "p")
    expect not gap.open.any(seen => with_text.has(seen))
    expect gap.open.any(seen => seen.name == "head")
      or gap.tag.is_block
      or indented[at - 1].tag.is_block
  }
}
