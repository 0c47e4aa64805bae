import html
import json
import wellnested {
  Layout, Tag, attribute, class, data_block, element, flag, fragment, group, id, render_page,
  render_part, script, text, trusted,
}
import ./helpers { el, is_accepted, nest, outcome, page, page_outcome }

fn block_html(contents: Str) -> Text { `<script type="application/json">` + contents + "</script>" }

test "JSON is written as it was given, in either layout" {
  given = each(
    `{"sales": [3, 9.50, 1E3], "id": 12345678901234567890123}`,
    "null",
    " \t[1,\r\n  -0.0e+999 ]\n",
    `{"b":"\u00E9\/é'","a":true}`,
    `"\u0000\u001b\ud800"`,
  )

  expect render_part(data_block(given), each(Layout.all)) == block_html(given)
  expect render_part(el(:div, [el(:p), data_block(given)]), :indented)
    == "<div>\n  <p></p>\n  {block_html(given)}\n</div>"
}

test "a page describes itself in JSON-LD" {
  about = data_block(`{"@type":"Product","name":"Tea"}`, [attribute("type", "application/ld+json")])
  expect render_page(page([about], [el(:h1, [text("Tea")])]), :indented) == """
    <!doctype html>
    <html>
      <head>
        <title>T</title>
        <script type="application/ld+json">\{"@type":"Product","name":"Tea"}</script>
      </head>
      <body>
        <h1>Tea</h1>
      </body>
    </html>
    """
}

test "each copy of a block has its own id" {
  chart = fragment("chart", [el(:div, [data_block("[1,2]", [id("d")])])])
  expect outcome(group([chart, chart]))
    == `<div><script type="application/json" id="chart-1-d">[1,2]</script></div>`
      + `<div><script type="application/json" id="chart-2-d">[1,2]</script></div>`
}

test "a block's classes are merged, and its type stays where it was put" {
  block = data_block(`{}`, [class("a b"), attribute("type", "application/geo+json")])
  expect outcome(block.with_class("b c"))
    == `<script class="a b c" type="application/geo+json">{}</script>`
}

test "a flag that's off doesn't count as a type" {
  expect outcome(data_block("1", [flag("type", false)])) == block_html("1")
}

expect is_accepted(el(:ul, [data_block("1")]))
expect outcome(el(:svg, [data_block("1")])) == "svg > script: this isn't allowed in svg"

test "a block stands just where a script may" {
  block = data_block("1")
  literal = script("1", [attribute("type", "application/json")])
  for tag in Tag.all {
    expect page_outcome(page([el(tag, [block])], []))
      == page_outcome(page([el(tag, [literal])], []))
    for outer in [Tag.div, :dl, :table, :select, :svg] {
      expect outcome(nest([outer, tag], [block])) == outcome(nest([outer, tag], [literal]))
    }
  }
}

test "a string can't end its block, or hide the block's end" {
  expect outcome(data_block(`{"<!--<script>":"\\</SCRIPT></noscript>&lt;"}`)) == block_html(
    `{"\u003c!--\u003cscript\u003e":"\\\u003c/SCRIPT\u003e\u003c/noscript\u003e\u0026lt;"}`
  )
}

table Hazard | text: Str {
  end_tag    | "</script>"
  start_tag  | "<script "
  comment    | "<!--"
  reference  | "&quot;"
  backslash  | "\\"
  quote      | "\""
  controls   | "\0\r\u{1b}\u{2028}"
}

test "a block reads back as the value that it was given" (
  sample: json.Sample,
  hazards: List<Hazard>,
) {
  awkward = json.quote(hazards.map(hazard => hazard.text).join(""))
  given = "[{awkward}, \{{awkward}: {sample.tree().json()}}]"
  tokens = html.tokens(render_part(group([data_block(given), el(:hr)])))
  [:start(_), :text(found), :end("script"), :start(_)] = tokens else panic("the tags have changed")
  expect json.normalize(found) == json.normalize(given)
}

test "a block takes a script's attributes, apart from src" {
  expect outcome(data_block("1", [attribute("nonce", "n"), flag("async"), flag("src", false)]))
    == `<script type="application/json" nonce="n" async="">1</script>`
  expect outcome(data_block("1", [attribute("href", "/")]))
    == "script: this can't have the attribute href"

  src = each(
    attribute("src", "/d.json"),
    attribute("src", "//a.test"),
    trusted("src", "/d.json"),
    flag("src"),
  )
  expect outcome(data_block("1", [src])) == "script: this can't have the attribute src"
}

test "an ordinary script with a JSON type isn't a block" {
  expect outcome(script("[<", [attribute("type", "application/json"), attribute("src", "/d")]))
    == `<script type="application/json" src="/d">[<</script>`
}

test "any JSON type is kept as it's spelled" {
  given = each(
    "application/json",
    "text/json",
    " Application/LD+JSON ",
    "application/vnd.api+json",
    "model/gltf+json",
    "application/json ; charset=utf-8",
    "application/ld+json;profile=http://www.w3.org/ns/json-ld#frame",
  )

  expect outcome(data_block("1", [attribute("type", given)]))
    == "<script type=\"{given}\">1</script>"
}

test "any other type is refused, since a browser might run the block" {
  given = each(
    "",
    " ",
    "module",
    "importmap",
    "speculationrules",
    "text/javascript",
    "text/javascript;a=b+json",
    "text/javascript,a/b+json",
    "text/javascript +json",
    "text/plain",
    "application/jsonp",
    "json",
    "ld+json",
    "/ld+json",
  )

  expect outcome(data_block("1", [attribute("type", given)]))
    == "script: \"{given}\" isn't a JSON type"
}

test "neither trusted nor a second type gets around that" {
  json_type = attribute("type", "application/json")
  for attributes in [
    [trusted("type", "module"), json_type],
    [json_type, attribute("type", "module")],
  ] {
    expect outcome(data_block("1", attributes)) == `script: "module" isn't a JSON type`
  }

  expect outcome(data_block("1", [json_type, json_type]))
    == "script: the attribute type is given twice"
}
