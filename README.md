# Well Nested HTML

Browsers quietly rearrange markup that's nested wrongly, such as a table in a paragraph or a link in
a link, so the page that they show isn't the one that you wrote. And a fragment that's used twice
repeats its ids, so the second copy's label leads to the first copy's field.

This Stet package saves you from both. You build a page from elements and reusable fragments, in
HTML and inline SVG. It checks each element against a table of allowed contents, gives each copy of
a fragment its own ids, merges class lists and escapes text. You get compact or indented HTML, or
the path to what's wrong.

Before you put what a visitor typed in an attribute, read
[Where to keep visitors' text out](#where-to-keep-visitors-text-out). The last two sections give the
[limits](#limits), and say [what's proved and what's only tested](#whats-proved-and-whats-tested).

## A first program
These commands make a program and add the package to it. Run them outside this folder, with its path
in place of `PATH/TO/THIS/FOLDER`. The package needs no grants.

```sh
stet new shop tool empty
cd shop
stet add PATH/TO/THIS/FOLDER local/wellnested
```

Replace src/main.stet with this. It puts two copies of a field in a form, and then in a paragraph,
where they don't belong.

```stet
import local/wellnested { Node, attribute, class, element, fragment, group, id, render_part, text }

fn field(caption: Str, name: Str) -> Node {
  label = element(:label, [attribute("for", "input")], [text(caption)])
  input = element(:input, [id("input"), attribute("name", name)])
  fragment("field", [element(:div, [class("field")], [label, input])])
}

fn main() {
  fields = group([field("Name", "name").with_class("wide"), field("Q & A", "qa")])
  Console.print(render_part(element(:form, [], [fields]), :indented))
  Console.print(render_part(element(:p, [], [fields])) catch problem { "{problem}" })
}
```
Then `stet run` prints the form, in which each label has its own field, and the path to the mistake:
```text
<form>
  <div class="field wide"><label for="field-1-input">Name</label><input id="field-1-input" name="name"></div>
  <div class="field"><label for="field-2-input">Q &amp; A</label><input id="field-2-input" name="qa"></div>
</form>
p > field() > div: this isn't allowed in p
```
To see a whole page, run `stet run demo/main.stet` in this folder.

## The calls
| Call | What it does |
|-|-|
| `element(:tag, attributes, children)` | It makes an element. Both lists may be left out. |
| `text(s)` | It takes text from anywhere, which is escaped. |
| `group(nodes)` | It puts several nodes, or none, where one is expected. |
| `fragment(name, nodes)` | It makes a reusable piece. Each copy has its own ids, written as `name-2-id`. |
| `slot(nodes)` | In a fragment, it holds what the caller passed in. Those nodes keep the caller's ids. |
| `attribute("name", value)`, `flag("name", is_on)` | Each makes an attribute. The name is a literal, and a misspelled one stops the build. |
| `class(names)`, `node.with_class(names)` | Each adds classes. However many lists an element gets, they're merged. |
| `id(name)` | It gives an id. `for`, `aria-describedby`, `href="#name"` and the other references follow it. |
| `attribute.on_page()` | In a fragment, it makes an id or a reference the page's and not the copy's. |
| `script(code)`, `style_sheet(code)`, `trusted("onclick", code)` | Each takes code, which has to be a literal with no interpolation. |
| `data_block(json, attributes)` | It makes a `script` that holds JSON text from anywhere. The attributes may be left out. |
| `is_safe_link(address)` | It says whether a visitor's address can be a link. |
| `node.unindented()` | It keeps indenting away from a block that your style sheet makes inline, hidden or preformatted. |
| `render_page(node, layout)` | It returns a document, from one `html` element. The layout is `:compact` (the default) or `:indented`. |
| `render_part(node, layout)` | It does the same for what a `body` may hold. |

The last two return a Text, to be sent as UTF-8, or fail with a `Problem`, which has a `path` and a
`reason`. In a Stet server, pass the Text to `markup.any_html` to get an `Html`.

## Where to keep visitors' text out
What a visitor typed can never become a tag or another attribute. But an attribute's value is only
checked for ids and unsafe addresses, and some values can do harm as they are. **Keep visitors' text
out of all of these,** since the package accepts it there without `trusted`:

- A form's `action`, a `formaction`, and the address of an `iframe`, an `object`, an `embed` or a
  style sheet may all name another site. So may a refresh in a `meta`.
- The address of a script or a `use` has to stay on your site, but may name any file there, such as
  one that a visitor uploaded.
- A `base`'s `href` has to stay on your site too, but it moves every script that has a relative
  address.
- The addresses in a `srcset`, an `imagesrcset` or a `ping` aren't checked.
- A `style` isn't checked, and in a `mask`, CSS has other ways to name a picture than `url`.
- A `data-` attribute is code if your scripts run it.

An address is safe if it's relative, or uses http, https, mailto, tel or sms, and an `img` may also
have a `data:image/` one. That of a script, a `base`, a `use` or a gradient has to stay on the site.
`trusted` lifts these rules. An unsafe address is never quietly replaced. It has the whole page
refused, so ask `is_safe_link` before you make a link of a visitor's address.

## Inline SVG
An `svg` stands wherever a `span` may, and is built with the same calls. Names keep SVG's capitals.
Each copy of this logo has its own gradient:

```stet
import local/wellnested { Node, attribute, element, fragment, id, render_part }

fn logo() -> Node {
  circle = element(:circle, [attribute("r", "4"), attribute("fill", "url(#g) red")])
  gradient = element(:linearGradient, [id("g")], [element(:stop, [attribute("offset", "0")])])
  fragment("logo", [element(:svg, [attribute("viewBox", "-4 -4 8 8")], [circle, gradient])])
}

fn main() { Console.print(render_part(logo())) }
```
It prints:
```text
<svg viewBox="-4 -4 8 8"><circle r="4" fill="url(#logo-1-g) red"></circle><linearGradient id="logo-1-g"><stop offset="0"></stop></linearGradient></svg>
```

| Element | What it holds, besides `title` and `desc`, which hold only text |
|-|-|
| `svg`, `g`, `defs`, `symbol`, `mask` | One another, shapes, gradients, `clipPath`, `use`, `text` and `a` |
| The gradients: `linearGradient`, `radialGradient` | `stop` |
| `clipPath` | Shapes, `use` and `text` |
| `text`, `tspan` | Text, `tspan` and `a` |
| `a` | What its parent may |
| `use`, `stop` and the shapes: `path`, `rect`, `circle`, `ellipse`, `line`, `polyline`, `polygon` | Nothing |

| Reference | What it has to lead to |
|-|-|
| A `fill` or a `stroke` of `url(#name)`, or a gradient's `href="#name"` | A gradient |
| A `clip-path` of `url(#name)` | A `clipPath` |
| A `mask` of `url(#name)` | A `mask` |
| The `href="#name"` of a `use` | A shape, `text`, `g`, `symbol`, `svg` or `use` |
| The same, if the `use` is a child of a `clipPath` | A shape or `text` |

A name is found as a link's is, so mark the attribute `on_page` to use a symbol of the page's. The
target may come later, or be in another `svg`. A drawing whose references lead back to itself is
refused. So is a `fill`, `stroke`, `clip-path` or `mask` with a backslash, or with any `url(` but a
`url(#name)` at its very start, even if it's `trusted`. Any other `href` of a `use` or a gradient
has to stay on the site, unless it's `trusted`.

## JSON data
A data block gives JSON to a script or a search engine. It stands wherever a `script` may, and takes
a script's attributes apart from `src`. This one is JSON-LD, with the name quoted by Stet's `json`:

```stet
import json
import local/wellnested { Node, attribute, data_block, render_part }

fn product_data(name: Str) -> Node {
  about = `{"@context": "https://schema.org", "@type": "Product", "name": ` + json.quote(name) + "}"
  data_block(about, [attribute("type", "application/ld+json")])
}

fn main() { Console.print(render_part(product_data("Tea & cake"))) }
```
It prints:
```text
<script type="application/ld+json">{"@context": "https://schema.org", "@type": "Product", "name": "Tea \u0026 cake"}</script>
```

The text is written as you gave it, except that `<`, `>` and `&` become JSON escapes. So no string
can end the block, and it still parses to the same value.

With no `type`, a block gets `application/json` as its first attribute. You may give that,
`text/json` or a media type that ends in `+json`, with any parameters. Any other, such as `module`
or `importmap`, is refused as `not_a_json_type`, even if it's `trusted`.

The text has to be exactly one JSON value, in which no object repeats a name. It may be nested at
most 100 deep, and has to be under 1 GiB. Anything else is refused as `invalid_json`.

## Limits
- It doesn't have MathML, `template`, `slot` or custom elements. Its SVG has no filters, markers,
  patterns, images, animation, `foreignObject`, scripts or style sheets.
- A `url(#name)` in a `style` or a style sheet isn't read or rewritten, so it doesn't follow a
  copy's id, and a loop through it isn't found. Use the attribute, or an id of the page's.
- The table follows the HTML standard, apart from these known differences. It refuses more here:
  - A `select` holds only `option`, `optgroup`, `hr` and `script`, an `optgroup` only `option` and
    `script`, and an `option` only text. The standard's richer contents, such as a `button` in a
    `select` or an `img` in an `option`, are refused, and there's no `selectedcontent`.
  - A `tr` needs its `tbody`, and a `head` always needs its `title`.
  - Empty or blank text is refused wherever other text is, as between the items of a list.
  - An `a` can't be in a `button`, even if it has no `href`.
  - An SVG element holds only what's listed under "Inline SVG".

  And it accepts more here:
  - A page may have two `main` elements, and a `main` may be in a `form` that has a name.
  - A `ruby` may have its text, `rt` and `rp` in any order and number, and be nested to any depth.
  - A `canvas` may hold any interactive element, and a `title` or an `option` may be empty.
  - A `link` may be in the `body` whatever its `rel` is.
  - An element's attributes don't narrow what it holds. So a `video` with a `src` may hold a
    `source`, a `colgroup` with a `span` a `col`, and a `time` with no `datetime` an element.
- Some attributes accept values that can do harm. They're listed under
  [Where to keep visitors' text out](#where-to-keep-visitors-text-out).
- Ids are unique within one call, and a part can't refer to the page that it's put in, so join nodes
  and not rendered text. A fragment reaches outside itself only by `on_page`, though a label with no
  `for` may hold a field from a slot or another fragment.
- If a page's `base` has an `href`, no other element's address may begin with `#`, even if it's
  `trusted`. The page's own address isn't known, so put its path first, as in `/docs#content`. Such
  an address isn't checked or rewritten, so its id should be one of the page's. A part doesn't know
  about the `base` of the page that it's put in.
- An id in a data block's JSON isn't rewritten, so it doesn't follow a copy's id.
- A `name` is never rewritten. Give each copy of a radio group its own, or they'll act as one group.
- Indenting doesn't read style sheets, even the page's own, so `li { display: inline }` needs
  `unindented` on the list.

## What's proved, and what's tested
The proofs are about the HTML that one call of `render_page` or `render_part` returns, for any tree
and either layout. That HTML has just your tree's tags, attributes, code, JSON and text, in order.
The only changes are those below, a page's doctype, and the spare line feed that a `pre` or a
`textarea` may need. rules.stet has the exact rules, and spelling.stet the exact bytes.

These gaps apply to every rule:
- **That a good page is accepted is only tested,** and so are the path and reason of a refusal. The
  proofs say nothing of a call that fails or panics.
- **Building the tree is only tested,** by calls such as `element`, `fragment`, `flag` and
  `trusted`. So is looking an attribute up by its name. But `with_class` and `unindented` are proved
  never to panic, if the stack has room for 4,096 levels.
- **The package's knowledge of HTML is only tested.** That includes which tags are inline or have no
  end tag, which attributes an element takes, and which of them are references, addresses or lists.
  The tables and their tests were written without a copy of the standard, and no real browser has
  been tried.
- **The proofs know nothing of your style sheets or scripts.**

### Text stays text
These are proved:
- Every text and attribute value is escaped. What's written for it has no angle bracket or quote,
  and no ESC, which could switch a browser to another character set.
- It decodes to what you gave, unless it had a NUL.
- An attribute's name is a plain word.
- No `text` node is in a `script`, a `style` or an `iframe`.
- An event handler or a `srcdoc` has to be `trusted`. So does an `href`, `src`, `action`,
  `formaction`, `cite`, `poster` or `data` whose address the package finds unsafe.

These are only tested:
- The package finds the right addresses unsafe, such as a `javascript:` one.
- A NUL reads back as U+FFFD.
- The build stops at a misspelled name, at a name or code that isn't a literal, and at code that
  could end its element.

### A browser reads the tags that you meant
For simple parts, it's proved that Stet's model of how a browser reads HTML finds just your tags and
attributes.

That's only tested for any whole page, and for a part that has either of these:
- a data block, `script`, `iframe`, `textarea`, `noscript` or `title`
- a capital, `_`, `.` or `:` in the name of a tag or an attribute, as most SVG has in `viewBox`

### A browser keeps your tree
These are proved:
- No link, button, form or label is inside another of its kind, at any depth.
- No table, list, heading or other block is inside a paragraph, apart from an `hr` in a `select`.
- Only SVG's elements are inside an `svg`, and those that HTML doesn't have are never outside one.
- A `title` or a `desc` holds only text.

Every other rule on what may hold what is only tested, and so are the order of children and the
limits on depth.

### Ids are unique
It's proved that no two elements are written with the same id.

How an id is spelled is only tested. So are the rules that the page's own are written as you gave
them, and that giving one twice is refused.

### Labels find their field
These are proved:
- A label's `for` leads to the field that has that id in the label's own copy of a fragment. A label
  outside every fragment may also lead to a field whose id is `on_page`.
- Every label names a field or holds one, and holds no other.

Telling that an `input` is hidden, and so isn't a field, is only tested.

### References find their target
These are proved:
- Each name in a reference leads to the element that was given that id in the same copy, or in the
  page if the reference is `on_page`.
- Other values are kept, apart from ids and merged lists.
- The name in an address or a `url(#name)` is percent-decoded only if no id there is spelled so.
- `#`, `#top` and an address that begins with `#/`, `#!` or `#:~:` are kept as they are if they name
  no id. On a `use` or a gradient, they have to name one.
- If a `base` has an `href`, no other element has an address that begins with `#`.
- Nothing outside a `noscript` refers to an element inside it, or is the label of a field inside it.
- A cell and its `headers` have the same nearest table.

These are only tested:
- The name in an address or a `url(#name)` is read as a browser would read it.
- `form`, `list`, `headers`, `usemap` and `popovertarget` lead to the right kind of element.
- A browser won't find another element in place of the target.

### A drawing keeps its own definitions
These are proved:
- A drawing's references follow the rules above, and each leads to the kind of element that's listed
  under "Inline SVG".
- No element leads back to itself, through those references and what each element holds.
- A `fill`, `stroke`, `clip-path` or `mask` has no backslash, and no `url(` besides the `url(#name)`
  that it may begin with.

### A data block carries its value
These are proved:
- The text that you gave is one JSON value, by Stet's grammar of JSON, and so is what's written.
- The two have the same strings once escapes are decoded, and the same bytes outside the strings.
- What's written has no `<`, ESC or NUL, so it can't end the block.
- `data_block` makes a `script` that holds your text and has a `type`. An accepted block has no
  `src`, and its type ends in `/json` or `+json`, before any parameters.

These are only tested:
- A repeated name is refused, and so is JSON that's nested too deep.
- Half a surrogate pair reads back as itself.
- A block keeps your attributes, gets its default type, and follows the rest of the rule for types.

### Indenting leaves text alone
These are proved:
- Compact HTML gets no line breaks. Indented HTML gets them only at the edge of a block, or in the
  head.
- None is added anywhere inside an element that has text as a child, or that's an `svg`, inline,
  preformatted, hidden, editable or `unindented`.
- If the `body` is such an element, none is added between `</body>` and `</html>` either, since a
  browser would move it inside.

Which `style` values stop an element counting as a block is only tested, and so is the fact that
lines are broken at all.

### Classes are merged
It's proved that an element's class lists are written as one, which has each class once, in the
order they first appear. The same goes for a list of references, such as `aria-describedby`. A NUL
counts as U+FFFD.
