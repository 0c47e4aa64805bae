// SVG's elements and attributes. nesting.tests, beside the package, tries every short chain of
// tags.

import wellnested { Node, Tag, attribute, element, render_part, text }
import ./helpers { el, is_accepted, nest, outcome, page, page_outcome }

test "an svg holds only SVG, and SVG stands only in an svg" {
  expect outcome(nest([:svg, :g, :p])) == "svg > g > p: this isn't allowed in g"
  expect outcome(nest([:svg, :script])) == "svg > script: this isn't allowed in svg"
  expect outcome(nest([:svg, :style])) == "svg > style: this isn't allowed in svg"
  expect outcome(nest([:svg, :title, :b])) == "svg > title > b: this isn't allowed in title"
  expect outcome(nest([:svg, :stop])) == "svg > stop: this isn't allowed in svg"
  expect outcome(nest([:svg, :clipPath, :g]))
    == "svg > clipPath > g: this isn't allowed in clipPath"
  expect outcome(nest([:div, :circle])) == "div > circle: this isn't allowed in div"
  expect outcome(el(:svg, [text("x")])) == "svg > #text: this isn't allowed in svg"
  expect outcome(el(:svg, [element(:meta, [attribute("itemprop", "x")])]))
    == "svg > meta: this isn't allowed in svg"
}

test "a link in an svg holds what its parent may, and has a link's limits" {
  expect is_accepted(nest([:svg, :text, :a, :tspan], [text("x")]))
  expect outcome(nest([:svg, :text, :a, :rect]))
    == "svg > text > a > rect: this isn't allowed in text"
  expect outcome(nest([:svg, :a], [text("x")])) == "svg > a > #text: this isn't allowed in svg"
  expect outcome(nest([:a, :svg, :a])) == "a > svg > a: this isn't allowed in a"
  expect outcome(nest([:button, :svg, :a])) == "button > svg > a: this isn't allowed in button"
  expect outcome(el(:svg, [element(:a, [attribute("href", "javascript:x")])]))
    == "svg > a: the address in href isn't safe"
  expect outcome(nest([:svg, :a], [element(:rect, [attribute("tabindex", "0")])]))
    == "svg > a > rect: this isn't allowed in a"
}

test "names keep their capitals, and every element gets an end tag" {
  expect outcome(nest([:svg, :radialGradient, :stop]))
    == "<svg><radialGradient><stop></stop></radialGradient></svg>"
}

test "a drawing's title isn't the page's" {
  drawing = el(:svg, [el(:title), el(:title)])
  expect page_outcome(page([], [drawing])).contains("<svg><title></title><title></title></svg>")
  expect page_outcome(el(:html, [el(:head), el(:body, [drawing])]))
    == "html > head: this needs a child title"
}

test "indenting treats an svg as running text, and a visitor's text stays text in it" {
  bar = element(:a, [attribute("href", "/q1")], [nest([:rect, :title], [text("</title><b>")])])
  caption = el(:text, [el(:tspan, [text("Q")]), el(:tspan, [text("1")])])
  chart = el(:div, [el(:h2, [text("Sales")]), el(:svg, [bar, caption])])
  expect render_part(chart, :indented) == """
    <div>
      <h2>Sales</h2>
      <svg><a href="/q1"><rect><title>&lt;/title&gt;&lt;b&gt;</title></rect></a><text><tspan>Q</tspan><tspan>1</tspan></text></svg>
    </div>
    """

  icons = el(:div, [nest([:svg, :g, :path]), el(:svg)])
  expect render_part(icons, :indented) == render_part(icons)
}
