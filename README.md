# Well Nested HTML

A Stet package that assembles HTML from elements and reusable fragments. It checks each element
against a table of allowed contents, merges class lists, and gives each copy of a fragment its own
ids. You get compact or indented HTML, or the path to what's wrong.

Add it to your program with `stet add PATH/TO/THIS/FOLDER local/wellnested`. It needs no grants.

```stet
import local/wellnested { Node, attribute, class, element, fragment, group, id, render_part, text }

fn field(caption: Str, name: Str) -> Node {
  label = element(:label, [attribute("for", "input")], [text(caption)])
  input = element(:input, [id("input"), attribute("name", name)])
  fragment("field", [element(:div, [class("field")], [label, input])])
}

fn main() {
  fields = group([field("Name", "name").with_class("wide"), field("Q & A", "qa")])
  Console.print(render_part(element(:form, [], [fields]), :indented))
  Console.print(render_part(element(:p, [], [fields])) catch problem { "{problem}" })
}
```
```text
<form>
  <div class="field wide"><label for="field-1-input">Name</label><input id="field-1-input" name="name"></div>
  <div class="field"><label for="field-2-input">Q &amp; A</label><input id="field-2-input" name="qa"></div>
</form>
p > field() > div: this isn't allowed in p
```
demo/main.stet makes a whole page.

## The calls
| Call | What it does |
|-|-|
| `element(:tag, attributes, children)` | An element. Both lists may be left out. |
| `text(s)` | Text from anywhere, which is escaped. |
| `group(nodes)` | Several nodes, or none, where one is expected. |
| `fragment(name, nodes)` | A reusable piece. Each copy has its own ids, written as `name-2-id`. |
| `slot(nodes)` | In a fragment, what its caller passed in. Those nodes keep the caller's ids. |
| `attribute("name", value)`, `flag("name", is_on)` | An attribute. The name is a literal, and a misspelled one stops the build. |
| `class(names)`, `node.with_class(names)` | Classes. However many lists an element gets, they're merged. |
| `id(name)` | An id. `for`, `aria-describedby`, `href="#name"` and the other references follow it. |
| `attribute.on_page()` | In a fragment, makes an id or a reference the page's and not the copy's. |
| `script(code)`, `style_sheet(code)`, `trusted("onclick", code)` | Code, which has to be a literal with no interpolation. |
| `is_safe_link(address)` | Whether a visitor's address can be a link. One that can't has the page refused. |
| `node.unindented()` | Keeps indenting away from a block that your style sheet makes inline, hidden or preformatted. |
| `render_page(node, layout)` | A document, from one `html` element. The layout is `:compact` (the default) or `:indented`. |
| `render_part(node, layout)` | The same for what a `body` may hold. |

Both fail with a `Problem`, which has a `path` and a `reason`. Ids are unique within one call, so
join nodes and not rendered text. The result is a Text, to be sent as UTF-8. In a Stet server, pass
it to `markup.any_html` to get an `Html`.

It doesn't have inline SVG or MathML, `template`, `slot` or custom elements. An attribute's value is
only checked for ids and unsafe addresses. So keep visitors' text out of `style`, the address of a
script or a style sheet, a refresh in a `meta`, and any `data-` attribute that your scripts run.

## What's proved, and what's tested
Each proof is about one stage. Turning the tree into those stages' input, and writing tags from
their answers, is only tested.

| Rule | Proved | Only tested |
|-|-|-|
| Text stays text | Escaped text has no angle bracket or quote, and decodes to what was given, unless it had a NUL. | That all text and values are escaped, and that unsafe addresses and event handlers are refused. The compiler holds attribute names and code to literals. |
| A browser keeps the tree | Given the elements around it, no link, button, form or label is accepted inside another of its kind, and no table, list, heading or other block inside a paragraph, at any depth. An `hr` in a `select` is the one exception. | The rest of the table, the order of children, the paths, and that good pages are accepted. Short chains of tags and random pages are compared with a model of a browser's parser. No real browser has been tried. |
| Ids are unique | No two elements are assigned the same id. | That each is written with the id it was assigned. |
| Labels find their field | A name in a reference leads to an element that was given that name. For a label's `for` in a fragment, that element is in the same copy. | Which copy each node is in, that the target is a field, and labels that hold their field. |
| Indenting leaves text alone | The elements chosen for line breaks have no text as a child, aren't inline or `pre`, and aren't below any of those. No break is chosen between two inline elements, except in the head. | That the writer breaks lines only there, which tags are inline, and the care taken over hidden and styled blocks. |
| Classes are merged | Merging a list of words keeps each once, and adds none. | Gathering an element's words, and their order. |
