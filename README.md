# Well Nested HTML

A Stet package that assembles HTML and inline SVG from elements and reusable fragments. It checks
each element against a table of allowed contents, merges class lists, and gives each copy of a
fragment its own ids. You get compact or indented HTML, or the path to what's wrong.

Add it to your program with `stet add PATH/TO/THIS/FOLDER local/wellnested`. It needs no grants.

```stet
import local/wellnested { Node, attribute, class, element, fragment, group, id, render_part, text }

fn field(caption: Str, name: Str) -> Node {
  label = element(:label, [attribute("for", "input")], [text(caption)])
  input = element(:input, [id("input"), attribute("name", name)])
  fragment("field", [element(:div, [class("field")], [label, input])])
}

fn main() {
  fields = group([field("Name", "name").with_class("wide"), field("Q & A", "qa")])
  Console.print(render_part(element(:form, [], [fields]), :indented))
  Console.print(render_part(element(:p, [], [fields])) catch problem { "{problem}" })
}
```
```text
<form>
  <div class="field wide"><label for="field-1-input">Name</label><input id="field-1-input" name="name"></div>
  <div class="field"><label for="field-2-input">Q &amp; A</label><input id="field-2-input" name="qa"></div>
</form>
p > field() > div: this isn't allowed in p
```
demo/main.stet makes a whole page.

## The calls
| Call | What it does |
|-|-|
| `element(:tag, attributes, children)` | An element. Both lists may be left out. |
| `text(s)` | Text from anywhere, which is escaped. |
| `group(nodes)` | Several nodes, or none, where one is expected. |
| `fragment(name, nodes)` | A reusable piece. Each copy has its own ids, written as `name-2-id`. |
| `slot(nodes)` | In a fragment, what its caller passed in. Those nodes keep the caller's ids. |
| `attribute("name", value)`, `flag("name", is_on)` | An attribute. The name is a literal, and a misspelled one stops the build. |
| `class(names)`, `node.with_class(names)` | Classes. However many lists an element gets, they're merged. |
| `id(name)` | An id. `for`, `aria-describedby`, `href="#name"` and the other references follow it. |
| `attribute.on_page()` | In a fragment, makes an id or a reference the page's and not the copy's. |
| `script(code)`, `style_sheet(code)`, `trusted("onclick", code)` | Code, which has to be a literal with no interpolation. |
| `data_block(json, attributes)` | A `script` that holds JSON text from anywhere. The attributes may be left out. |
| `is_safe_link(address)` | Whether a visitor's address can be a link. One that can't has the page refused. |
| `node.unindented()` | Keeps indenting away from a block that your style sheet makes inline, hidden or preformatted. |
| `render_page(node, layout)` | A document, from one `html` element. The layout is `:compact` (the default) or `:indented`. |
| `render_part(node, layout)` | The same for what a `body` may hold. |

Both fail with a `Problem`, which has a `path` and a `reason`. The result is a Text, to be sent as
UTF-8. In a Stet server, pass it to `markup.any_html` to get an `Html`.

## Inline SVG
An `svg` stands wherever a `span` may, and is built with the same calls. Names keep SVG's capitals.
Each copy of this logo has its own gradient:

```stet
fn logo() -> Node {
  circle = element(:circle, [attribute("r", "4"), attribute("fill", "url(#g) red")])
  gradient = element(:linearGradient, [id("g")], [element(:stop, [attribute("offset", "0")])])
  fragment("logo", [element(:svg, [attribute("viewBox", "-4 -4 8 8")], [circle, gradient])])
}
```
```text
<svg viewBox="-4 -4 8 8"><circle r="4" fill="url(#logo-1-g) red"></circle><linearGradient id="logo-1-g"><stop offset="0"></stop></linearGradient></svg>
```

| Element | What it holds, besides `title` and `desc`, which hold only text |
|-|-|
| `svg`, `g`, `defs`, `symbol`, `mask` | One another, shapes, gradients, `clipPath`, `use`, `text` and `a` |
| The gradients: `linearGradient`, `radialGradient` | `stop` |
| `clipPath` | Shapes, `use` and `text` |
| `text`, `tspan` | Text, `tspan` and `a` |
| `a` | What its parent may |
| `use`, `stop` and the shapes: `path`, `rect`, `circle`, `ellipse`, `line`, `polyline`, `polygon` | Nothing |

| Reference | What it has to lead to |
|-|-|
| A `fill` or a `stroke` of `url(#name)`, or a gradient's `href="#name"` | A gradient |
| A `clip-path` of `url(#name)` | A `clipPath` |
| A `mask` of `url(#name)` | A `mask` |
| The `href="#name"` of a `use` | A shape, `text`, `g`, `symbol`, `svg` or `use` |

A name is found as a link's is, so mark the attribute `on_page` to use a symbol of the page's. The
target may come later, or be in another `svg`. A drawing whose references lead back to itself is
refused. So is a `fill`, `stroke`, `clip-path` or `mask` with a backslash, or with any `url(` but a
`url(#name)` at its very start, even if it's `trusted`. Any other `href` of a `use` or a gradient
has to stay on the site, unless it's `trusted`.

## JSON data
A data block gives JSON to a script or a search engine. It stands wherever a `script` may, and takes
a script's attributes apart from `src`. This one is JSON-LD, with the name quoted by Stet's `json`:

```stet
fn product_data(name: Str) -> Node {
  about = `{"@context": "https://schema.org", "@type": "Product", "name": ` + json.quote(name) + "}"
  data_block(about, [attribute("type", "application/ld+json")])
}
```
For the name `Tea & cake`, it gives:
```text
<script type="application/ld+json">{"@context": "https://schema.org", "@type": "Product", "name": "Tea \u0026 cake"}</script>
```

The text is written as you gave it, except that `<`, `>` and `&` become JSON escapes. So no string
can end the block, and it still parses to the same value.

With no `type`, a block gets `application/json` as its first attribute. You may give that,
`text/json` or a media type that ends in `+json`, with any parameters. Any other, such as `module`
or `importmap`, is refused as `not_a_json_type`, even if it's `trusted`.

The text has to be exactly one JSON value, in which no object repeats a name. It may be nested at
most 100 deep, and has to be under 1 GiB. Anything else is refused as `invalid_json`.

## Limits
- It doesn't have MathML, `template`, `slot` or custom elements. Its SVG has no filters, markers,
  patterns, images, animation, `foreignObject`, scripts or style sheets.
- A `url(#name)` in a `style` or a style sheet isn't read or rewritten, so it doesn't follow a
  copy's id, and a loop through it isn't found. Use the attribute, or an id of the page's.
- The table follows the HTML standard, but a `tr` needs its `tbody`, and two `main` elements are
  accepted.
- An attribute's value is only checked for ids and unsafe addresses, and the addresses in a
  `srcset`, an `imagesrcset` or a `ping` aren't checked. So keep visitors' text out of those,
  `style`, the address of a script, a style sheet or a `use`, a refresh in a `meta`, a `mask` (where
  CSS has other ways to name a picture than `url`), and any `data-` attribute that your scripts run.
- Ids are unique within one call, and a part can't refer to the page that it's put in, so join nodes
  and not rendered text. A fragment reaches outside itself only by `on_page`, though a label with no
  `for` may hold a field from a slot or another fragment.
- If a page's `base` has an `href`, no other element's address may begin with `#`, even if it's
  `trusted`. The page's own address isn't known, so put its path first, as in `/docs#content`. Such
  an address isn't checked or rewritten, so its id should be one of the page's. A part doesn't know
  about the `base` of the page that it's put in.
- An id in a data block's JSON isn't rewritten, so it doesn't follow a copy's id.
- A `name` is never rewritten. Give each copy of a radio group its own, or they'll act as one group.
- Indenting doesn't read style sheets, so `li { display: inline }` needs `unindented` on the list.

## What's proved, and what's tested
The proofs are about the HTML that `render_page` and `render_part` return, for any tree and either
layout. It's exactly that tree's tags, attributes, code, JSON and text, in order, apart from the
changes below, a page's doctype and the spare line feed that a `pre` or a `textarea` may need.
rules.stet states the rules, listing.stet says which copy of a fragment each node is in, and
spelling.stet gives the bytes.

| Rule | Proved | Only tested |
|-|-|-|
| Text stays text | Every text and value is escaped. Escaped text has no angle bracket or quote, and no ESC, which could switch a browser to another character set. It decodes to what was given, unless it had a NUL. The decoder is Stet's, with our own rule for a numbered reference such as ESC's. An attribute's name is a plain word. No `text` node is written in a `script`, a `style` or an `iframe`. An event handler or a `srcdoc` has to be `trusted`, and so does an address that `is_safe_address` refuses. | That text with a NUL reads back with U+FFFD in its place. Which addresses `is_safe_address` refuses. That a misspelled name, a name or code that isn't a literal, and code that could end its element all stop the build, which test/misuse.sh tries. |
| A browser reads what was meant | In a part, Stet's model of a browser's tokenizer finds just the tags and attributes that were meant. That leaves out a part with a `script`, `iframe`, `textarea`, `noscript` or `title`, or with `_`, `.`, `:` or a capital in a name. So it leaves out most SVG, such as any with a `viewBox`. | The same for whole pages and those parts, by reading random pages back with a tokenizer. |
| A browser keeps the tree | No link, button, form or label is inside another of its kind, and no table, list, heading or other block is inside a paragraph, at any depth. An `hr` in a `select` is the one exception. Only SVG's elements are inside an `svg`, those that HTML doesn't have are never outside one, and a `title` or a `desc` holds only text. | The rest of the table, which attributes an element takes, the order of children, the limits on depth and the paths. Short chains of tags and short lists of children are compared with a model of the standard, for what's accepted as well as what's refused. Those chains and random pages are compared with a model of a browser's tree building. |
| Ids are unique | No two elements are written with the same id. | How an id is spelled, including that the page's are kept as they are, and that a repeated one is refused. |
| Labels find their field | A label's `for` is written as the id of a field that was given that name in the same copy. A label outside every fragment may also name a field whose id is `on_page`. Every label names a field or holds one, and holds no other. | Telling that an `input` is hidden, and so isn't a field. |
| References find their target | Each name in a reference is replaced by the id of an element that was given that name in the same copy, or in the page if it's `on_page`. The name in an address or a `url(#name)` is percent-decoded only if no id there is spelled that way. If it names no id either way, `#`, `#top` and an address that begins with `#/`, `#!` or `#:~:` are left as they are, except on a `use` or a gradient. Any other value is kept. | Which attributes are references or lists, which characters of an address a browser ignores, that the target of one of HTML's references is the right kind of element, and that a browser won't find another in its place. |
| A browser can reach the target | If a `base` has an `href`, no other element is given an address that begins with `#`. A reference's target, or a field that a label holds, is only in a `noscript` if the referring element or the label is in the same one. A cell and its `headers` have the same nearest table. | Which attributes are addresses, and that a target within reach is accepted. |
| A drawing keeps its own definitions | The two rules above cover a drawing's references, and each leads to the right kind of element. No element leads back to itself, by those references and by what each element holds. A `fill`, `stroke`, `clip-path` or `mask` has no backslash, and no `url(` in what's kept as it was given. | Reading such a value as a `url(#name)` and what follows it. Which element a loop is reported at, and that a drawing with no loop is accepted, are compared with a plain search. test/chain.sh times a chain of 50,000 groups. |
| A data block carries its value | By Stet's grammar of JSON, a block's text is one JSON value, and so is what's written. The two have the same strings once escapes are decoded, and the same bytes outside them. What's written has no `<`, ESC or NUL, so it can't end the block. `data_block` makes a `script` that has the given text and a `type`. An accepted block has no `src`, and its type ends in `/json` or `+json`, before any parameters. | That a repeated name is refused, the limit on depth, and the rest of a type's spelling. That half a surrogate pair reads back as itself, since the grammar decodes any as U+FFFD. Random blocks are read back with a tokenizer, and test/large_json.sh times one with a million members. |
| Indenting leaves text alone | A line is only broken at the edge of a block, or in the head. None is broken at any depth in an element that has text as a child, or is an `svg`, inline, preformatted, hidden, editable or `unindented`. Nor is one broken between `</body>` and `</html>` if the body is such an element, since a browser would move it inside. Compact HTML gets no breaks. | Which tags are inline, which `style` values stop an element counting as a block, and that lines are broken at all. |
| Classes are merged | An element's lists of one name are written as one, which has each of their words once, in the order they first appear. A NUL counts as U+FFFD, and no two of the words are written alike. | That `class` is such a list. |

The proofs stop in three places:
- They say nothing of a call that fails or panics. That a good page is accepted is only tested.
  Indexes and sums that aren't proved safe are checked at run time.
- They begin at the finished tree. The calls that build it, such as `element`, `flag`, `trusted`,
  `with_class` and `unindented`, are only tested, and so is looking an attribute up by its name.
  But `with_class` and `unindented` are proved never to panic, however deep the tree is, if the
  stack has room for 4,096 levels, and the table says what's proved of `data_block`.
- They know nothing of your style sheets or scripts.

The tables, and the tests' models of them, were written without a copy of the HTML standard at hand.
No real browser has been tried.
