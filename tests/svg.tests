// SVG's elements and attributes. nesting.tests, beside the package, tries every short chain of
// tags.

import wellnested { Tag, attribute, class, element, flag, group, id, render_part, text, trusted }
import ./helpers { el, is_accepted, link, nest, outcome, page, page_outcome }

test "an svg holds only SVG, and SVG stands only in an svg" {
  expect outcome(nest([:svg, :g, :p])) == "svg > g > p: this isn't allowed in g"
  expect outcome(nest([:svg, :script])) == "svg > script: this isn't allowed in svg"
  expect outcome(nest([:svg, :style])) == "svg > style: this isn't allowed in svg"
  expect outcome(nest([:svg, :title, :b])) == "svg > title > b: this isn't allowed in title"
  expect outcome(nest([:svg, :stop])) == "svg > stop: this isn't allowed in svg"
  expect outcome(nest([:svg, :clipPath, :g]))
    == "svg > clipPath > g: this isn't allowed in clipPath"
  expect outcome(nest([:div, :circle])) == "div > circle: this isn't allowed in div"
  expect outcome(el(:svg, [text("x")])) == "svg > #text: this isn't allowed in svg"
  expect outcome(el(:svg, [element(:meta, [attribute("itemprop", "x")])]))
    == "svg > meta: this isn't allowed in svg"
}

test "a link in an svg holds what its parent may, and has a link's limits" {
  expect is_accepted(nest([:svg, :text, :a, :tspan], [text("x")]))
  expect outcome(nest([:svg, :text, :a, :rect]))
    == "svg > text > a > rect: this isn't allowed in text"
  expect outcome(nest([:svg, :a], [text("x")])) == "svg > a > #text: this isn't allowed in svg"
  expect outcome(nest([:a, :svg, :a])) == "a > svg > a: this isn't allowed in a"
  expect outcome(nest([:button, :svg, :a])) == "button > svg > a: this isn't allowed in button"
  expect outcome(el(:svg, [link("javascript:x")])) == "svg > a: the address in href isn't safe"
  expect outcome(nest([:svg, :a], [element(:rect, [attribute("tabindex", "0")])]))
    == "svg > a > rect: this isn't allowed in a"
}

test "names keep their capitals, and every element gets an end tag" {
  expect outcome(nest([:svg, :radialGradient, :stop]))
    == "<svg><radialGradient><stop></stop></radialGradient></svg>"
}

test "a drawing's title isn't the page's" {
  drawing = el(:svg, [el(:title), el(:title)])
  expect page_outcome(page([], [drawing])).contains("<svg><title></title><title></title></svg>")
  expect page_outcome(el(:html, [el(:head), el(:body, [drawing])]))
    == "html > head: this needs a child title"
}

test "indenting treats an svg as running text, and a visitor's text stays text in it" {
  bar = link("/q1", [nest([:rect, :title], [text("</title><b>")])])
  caption = el(:text, [el(:tspan, [text("Q")]), el(:tspan, [text("1")])])
  chart = el(:div, [el(:h2, [text("Sales")]), el(:svg, [bar, caption])])
  expect render_part(chart, :indented) == """
    <div>
      <h2>Sales</h2>
      <svg><a href="/q1"><rect><title>&lt;/title&gt;&lt;b&gt;</title></rect></a><text><tspan>Q</tspan><tspan>1</tspan></text></svg>
    </div>
    """

  icons = el(:div, [nest([:svg, :g, :path]), el(:svg)])
  expect render_part(icons, :indented) == render_part(icons)
}

test "an attribute keeps its capitals, and its value is escaped" {
  drawing = element(:svg, [attribute("viewBox", `0"><b>`), class("a")]).with_class("b a")
  expect outcome(drawing) == `<svg viewBox="0&quot;&gt;&lt;b&gt;" class="a b"></svg>`
}

test "every SVG element takes some of HTML's global attributes, and none takes the rest" {
  tag = each<Tag>(:svg, :a, :title, :desc, :rect, :linearGradient)
  common = [
    id("x"),
    class("x"),
    attribute("style", "x"),
    attribute("lang", "en"),
    attribute("role", "img"),
    attribute("tabindex", "0"),
    attribute("aria-label", "x"),
    attribute("data-x", "x"),
    trusted("onclick", "go()"),
  ]
  expect is_accepted(el(:svg, [element(tag, common)]))
  expect outcome(el(:svg, [element(tag, [attribute("onload", "go()")])]))
    .contains("takes only code")
  for other in [flag("hidden"), flag("popover"), attribute("title", "x")] {
    expect outcome(el(:svg, [element(tag, [other])])).contains("can't have the attribute")
  }
}

test "a misplaced attribute is refused" {
  expect outcome(element(:div, [attribute("viewBox", "0 0 1 1")]))
    == "div: this can't have the attribute viewBox"
  expect outcome(el(:svg, [element(:circle, [attribute("d", "M0 0")])]))
    == "svg > circle: this can't have the attribute d"
  expect not is_accepted(el(:svg, [element(each<Tag>(:title, :desc), [attribute("opacity", "1")])]))
}

test "a link has SVG's attributes inside an svg, and HTML's outside it" {
  drawn = element(:a, [attribute("opacity", "0.5"), attribute("transform", "scale(2)")])
  expect is_accepted(el(:svg, [el(:svg), drawn]))
  expect outcome(group([el(:svg), drawn])) == "a: this can't have the attribute opacity"
  expect is_accepted(group([el(:svg), element(:a, [flag("hidden")])]))
}

test "an icon stands in a button" {
  tick = element(:path, [
    attribute("d", "M5 13l4 4L19 7"),
    attribute("fill", "#c00"),
    attribute("stroke-width", "2"),
  ])
  icon =
    element(:svg, [attribute("viewBox", "0 0 24 24"), attribute("aria-hidden", "true")], [tick])
  expect outcome(el(:button, [icon, text("Save")]))
    == `<button><svg viewBox="0 0 24 24" aria-hidden="true"><path d="M5 13l4 4L19 7" fill="#c00" stroke-width="2"></path></svg>Save</button>`
}
