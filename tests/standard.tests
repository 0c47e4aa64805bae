// A model of what may go in what, for elements that have no attributes. It follows the content
// categories of the HTML standard, and uses nothing of the package's. Where browser.tests shows
// that a bad page is refused, this also shows that a good one isn't.

import ./browser { set_of }

const phrasing = set_of("""
  a abbr area audio b bdi bdo br button canvas cite code data datalist del dfn em embed i iframe img
  input ins kbd label link map mark meter noscript object output picture progress q ruby s samp
  script select small span strong sub sup svg textarea time u var video wbr
  """)

const other_flow = set_of("""
  address article aside blockquote details dialog div dl fieldset figure footer form h1 h2 h3 h4 h5
  h6 header hgroup hr main menu nav ol p pre search section table ul
  """)

const takes_flow = set_of("""
  address article aside blockquote body caption dd details dialog div dt fieldset figcaption figure
  footer form header li main nav search section td th
  """)

const takes_phrasing = set_of("""
  abbr b bdi bdo button cite code data datalist dfn em h1 h2 h3 h4 h5 h6 i kbd label legend mark
  meter output p pre progress q rt ruby s samp small span strong sub summary sup time u var
  """)

// The standard's "phrasing content, optionally intermixed with heading content".
const also_takes_headings = set_of("legend summary")

const takes_only_text = set_of("desc option rp textarea title")
const transparent = set_of("a audio canvas del ins map noscript object video")
const interactive = set_of("a button details embed iframe input label select textarea")
const heading_content = set_of("h1 h2 h3 h4 h5 h6 hgroup")
const sections = set_of("article aside nav section")

// The package leaves out a `tr` in a `table`, and the rich contents of a `select`. This model may
// differ from the standard only where README.md says so, under "Limits".
table named_children(parent: Str) -> Str {
  "html"                        => "head body"
  "head"                        => "base link meta noscript script style title"
  "menu" or "ol" or "ul"        => "li script"
  "dl"                          => "dd div dt script"
  "hgroup"                      => "h1 h2 h3 h4 h5 h6 p script"
  "details"                     => "summary"
  "fieldset"                    => "legend"
  "figure"                      => "figcaption"
  "ruby"                        => "rp rt"
  "picture"                     => "img script source"
  "audio" or "video"            => "source track"
  "table"                       => "caption colgroup script tbody tfoot thead"
  "colgroup"                    => "col"
  "tbody" or "tfoot" or "thead" => "script tr"
  "tr"                          => "script td th"
  "select"                      => "hr optgroup option script"
  "datalist" or "optgroup"      => "option script"
  else                          => ""
}

const shapes = "path rect circle ellipse line polyline polygon"

// The part of SVG that the package has.
table svg_children(parent: Str) -> Text {
  "svg" or "g" or "defs" or "symbol" or "mask" => "svg g defs symbol mask {shapes} linearGradient radialGradient clipPath use text a title desc"
  "linearGradient" or "radialGradient"         => "stop title desc"
  "clipPath"                                   => "{shapes} use text title desc"
  "text" or "tspan"                            => "tspan a title desc"
  "title" or "desc"                            => ""
  else                                         => "title desc"
}

// Whether `name` may be a child of the last element that's open.
pub fn allows_element(open: [Text], name: Str) -> Bool {
  if open.is_empty() { return name == "html" }
  if open is [.., "head", "noscript"] { return name is "link" | "meta" | "style" }
  if open is [.., "dl", "div"] { return name is "dd" | "dt" | "script" }
  if name == "area" and not open.has("map") { return false }
  if open.any(ancestor => rules_out(ancestor, name)) { return false }
  if open.has("svg") { return svg_children(host_of(open)).words().has(name) }
  if named_children(open[open.size - 1]).words().has(name) { return true }

  host = host_of(open)
  if takes_flow.has(host) { return phrasing.has(name) or other_flow.has(name) }
  if also_takes_headings.has(host) and heading_content.has(name) { return true }
  takes_phrasing.has(host) and phrasing.has(name)
}

pub fn allows_text(open: [Text]) -> Bool {
  if open.is_empty() or open is [.., "dl", "div"] { return false }
  host = host_of(open)
  takes_flow.has(host)
    or takes_phrasing.has(host)
    or takes_only_text.has(host)
    or host is "text" | "tspan"
}

fn host_of(open: [Text]) -> Text {
  open.last_where(name => not transparent.has(name)) else panic("html is always open")
}

// Whether `ancestor` may have no such descendant.
fn rules_out(ancestor: Str, name: Str) -> Bool {
  if name == "main" { return ancestor is not "html" | "body" | "div" | "form" }

  is_structure = heading_content.has(name) or sections.has(name) or name is "header" | "footer"
  match ancestor {
    "a" | "button" => interactive.has(name)
    "address" => is_structure or name == "address"
    "dt" | "th" => is_structure
    "header" | "footer" => name is "header" | "footer"
    "audio" | "video" => name is "audio" | "video"
    "caption" => name == "table"
    "dfn" | "form" | "label" | "meter" | "noscript" | "progress" => name == ancestor
    else => false
  }
}

// The standard's "labelable" elements.
pub fn is_field(name: Str) -> Bool {
  name is "button" | "input" | "meter" | "output" | "progress" | "select" | "textarea"
}
