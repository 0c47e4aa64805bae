// A model of when a browser rearranges markup. It's written from the HTML standard's rules for tree
// construction, which are separate from its content models, and uses nothing of the package's.

import html

pub fn set_of(names: Str) -> Set<Text> { Set.of(names.words().map(name => "{name}")) }

const closes_paragraph = set_of("""
  address article aside blockquote center details dialog dir div dl fieldset figcaption figure
  footer header hgroup main menu nav ol p search section summary ul h1 h2 h3 h4 h5 h6 pre listing
  form li dd dt plaintext table hr xmp
  """)

// The standard's "special" elements that have contents, less address, div and p.
const ends_item_search = set_of("""
  article aside blockquote body button caption colgroup dd details dl dt fieldset figcaption figure
  footer form h1 h2 h3 h4 h5 h6 head header hgroup html iframe li main menu nav noscript object ol
  pre search section select summary table tbody td textarea tfoot th thead title tr ul
  """)

const ends_scope = set_of("caption html table td th object")
const markers = set_of("caption td th object")
const headings = set_of("h1 h2 h3 h4 h5 h6")
const has_implied_end = set_of("dd dt li optgroup option p rp rt")
const never_in_body = set_of("html head body caption col colgroup tbody td tfoot th thead tr")

// The names that a browser knows in SVG and not in HTML, as its tokenizer gives them.
const only_in_svg = set_of("""
  circle clippath defs desc ellipse g line lineargradient mask path polygon polyline radialgradient
  rect stop symbol text tspan use
  """)

// Whether `name` is open, with none of `limits` opened since.
fn is_open(open: [Text], name: Str, limits: Set<Text>) -> Bool {
  for each_open in reverse open {
    if each_open == name { return true }
    if limits.has(each_open) { return false }
  }

  false
}

// Whether a start tag simply becomes a child of the last element that's open, in its own language.
pub fn keeps_element(open: [Text], name: Str) -> Bool {
  current = open.last() else return name == "html"
  if html.is_void(current) { return false }
  if open.has("svg") { return keeps_in_svg(current, name) }
  if only_in_svg.has(name.lower_ascii()) { return false }
  if current == "noscript" and open.has("head") { return name is "link" | "meta" | "style" }

  match current {
    "html" => name is "head" | "body"
    "head" => name is "base" | "link" | "meta" | "title" | "noscript" | "style" | "script"
    "title" | "textarea" | "script" | "style" | "iframe" | "option" => false
    "table" => name is "caption" | "colgroup" | "thead" | "tbody" | "tfoot" | "script" | "style"
    "colgroup" => name == "col"
    "thead" | "tbody" | "tfoot" => name is "tr" | "script" | "style"
    "tr" => name is "td" | "th" | "script" | "style"
    "select" => name is "option" | "optgroup" | "hr" | "script"
    "optgroup" => name is "option" | "script"
    else => keeps_in_body(open, current, name)
  }
}

// A tag in a `title` or a `desc` is read as HTML. Elsewhere one of HTML's either closes the `svg`
// or becomes an SVG element of that name.
fn keeps_in_svg(current: Str, name: Str) -> Bool {
  current is not "title" | "desc"
    and (only_in_svg.has(name.lower_ascii()) or name is "svg" | "a" | "title")
}

fn keeps_in_body(open: [Text], current: Str, name: Str) -> Bool {
  if never_in_body.has(name) { return false }
  if closes_paragraph.has(name) and is_open(open, "p", ends_scope) { return false }
  if headings.has(name) and headings.has(current) { return false }

  match name {
    "a" => not is_open(open, "a", markers)
    "button" => not is_open(open, "button", ends_scope)
    "form" | "noscript" => not open.has(name)
    "li" => not is_open(open, "li", ends_item_search)
    "dd" | "dt" => not ["dd", "dt"].any(item => is_open(open, item, ends_item_search))
    "rp" | "rt" => not (is_open(open, "ruby", ends_scope) and has_implied_end.has(current))
    else => true
  }
}

fn keeps_text(open: [Text], text: Str) -> Bool {
  if text.is_blank() { return true }
  current = open.last() else return false
  if current == "noscript" and open.has("head") { return false }
  current is not "html" | "head" | "table" | "colgroup" | "thead" | "tbody" | "tfoot" | "tr"
}

// Whether a browser's tree for a page has just the shape of its tags.
pub fn keeps_page(source: Str) -> Bool {
  var open = List<Text>()
  for token in html.tokens(source) {
    match token {
      :start(tag) => {
        if not keeps_element(open, tag.name) { return false }
        if not html.is_void(tag.name) { open.push(tag.name) }
      }
      :end(name) => if open.pop() != name { return false }
      :text(text) => if not keeps_text(open, text) { return false }
      :comment(_) => {}
    }
  }

  open.is_empty()
}

test "the model notices the well-known rearrangements" {
  body = each(
    "<p><b><table></table></b></p>",
    "<a><div><a></a></div></a>",
    "<table><tr></tr></table>",
    "<table>x</table>",
    "<li><div><li></li></div></li>",
    "<br></br>",
    "<b>",
    "<svg><g><p></p></g></svg>",
    "<svg><desc><a></a></desc></svg>",
    "<clipPath></clipPath>",
  )

  expect not keeps_page("<html><head></head><body>{body}</body></html>")
}

expect keeps_page("<html><head></head><body><ul><li><ul><li>x</li></ul></li></ul></body></html>")
