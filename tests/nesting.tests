import wellnested {
  Problem, Step, Tag, attribute, element, flag, fragment, group, id, render_page, render_part, text,
}
import ./browser
import ./growing { grown_page }
import ./helpers { child_named, el, is_accepted, link, nest, outcome, page, page_outcome }

test "a table in a paragraph is refused with its path" {
  paragraphs = [el(:p), el(:hr), group([el(:p, [el(:table)])])]
  expect page_outcome(page([], paragraphs)) == "html > body > p[2] > table: this isn't allowed in p"
  expect render_part(group(paragraphs)) fails Problem {
    path: [
      Step { landmark: :element(:p), number: 2 },
      Step { landmark: :element(:table), number: 1 },
    ],
    reason: :not_allowed_in(:p),
  }
}

test "some elements are refused at any depth" {
  expect outcome(nest([:a, :div, :b, :a])) == "a > div > b > a: this isn't allowed in a"
  expect outcome(nest([:form, :div, :form])) == "form > div > form: this isn't allowed in form"
  expect outcome(nest([:button, :i, :input])) == "button > i > input: this isn't allowed in button"
  expect outcome(nest([:header, :div, :footer]))
    == "header > div > footer: this isn't allowed in header"
  expect outcome(nest([:article, :main])) == "article > main: this isn't allowed in article"
  expect not is_accepted(nest([:table, :caption, :div, :table]))
  expect not is_accepted(nest([:table, :tbody, :tr, :th, :h2]))
  expect not is_accepted(nest([:video, :b, :audio]))
  expect is_accepted(nest([:div, :main, :table, :tbody, :tr, :td, :table]))
  expect is_accepted(group([nest([:a, :b]), el(:a)]))
}

test "nothing that takes clicks may be in a link or a button, however deep" {
  host = each<Tag>(:a, :button)
  inner = each(
    el(:a),
    el(:button),
    el(:embed),
    el(:iframe),
    el(:input),
    el(:label, [el(:meter)]),
    el(:select),
    el(:textarea),
    element(:audio, [flag("controls")]),
    element(:video, [flag("controls")]),
    element(:b, [attribute("tabindex", "-1")]),
  )

  expect is_accepted(nest([:span, :i], [inner]))
  expect render_part(nest([host, :i], [inner])) fails Problem { reason: :not_allowed_in(outer), .. }
    and outer == host
}

test "attributes can decide where an element may stand" {
  expect is_accepted(el(:button, [element(:input, [attribute("type", "HIDDEN")])]))
  expect is_accepted(el(:a, [el(:video)]))
  expect not is_accepted(el(:a, [element(:video, [flag("controls")])]))
  expect not is_accepted(el(:a, [element(:span, [attribute("tabindex", "0")])]))
  expect is_accepted(el(:p, [element(:meta, [attribute("itemprop", "price")])]))
  expect not is_accepted(el(:p, [el(:meta)]))
}

test "a transparent element holds what its parent may" {
  expect is_accepted(nest([:div, :a, :ins, :h2], [text("x")]))
  expect outcome(nest([:p, :a, :ins, :h2])) == "p > a > ins > h2: this isn't allowed in p"
  expect not is_accepted(nest([:video, :a, :source]))
}

test "a part needs the parent that names it" {
  expect outcome(el(:li)) == "li: this isn't allowed in body"
  expect outcome(nest([:ul, :div])) == "ul > div: this isn't allowed in ul"
  expect outcome(nest([:table, :tr])) == "table > tr: this isn't allowed in table"
  expect outcome(el(:area)) == "area: this is only allowed in map"
  expect is_accepted(nest([:map, :p, :area]))
  expect is_accepted(nest([:select, :optgroup, :option], [text("x")]))
  expect is_accepted(nest([:details, :summary, :h2]))
}

test "a div in a dl holds terms, and a noscript in the head holds metadata" {
  expect is_accepted(nest([:dl, :div], [el(:dt), el(:dd)]))
  expect outcome(nest([:dl, :div, :p])) == "dl > div > p: this isn't allowed in div"
  expect not is_accepted(nest([:dl, :div], [text("x")]))
  expect page_outcome(page([nest([:noscript, :link])], [])).starts_with("<!doctype")
  expect page_outcome(page([nest([:noscript, :img])], []))
    == "html > head > noscript > img: this isn't allowed in head"
}

test "text is refused where a browser would move, drop or run it" {
  tag = each<Tag>(:table, :ul, :select, :br, :script, :iframe)
  content = each("", " ", "x")
  expect outcome(el(tag, [text(content)])) == "{tag.name} > #text: this isn't allowed in {tag.name}"
}

expect outcome(nest([:textarea, :b])) == "textarea > b: this isn't allowed in textarea"
expect page_outcome(el(:body)) == "body: a page has to be one html element"
expect page_outcome(text("x")) == "#text: a page has to be one html element"

test "a browser keeps the shape of any page that's accepted" (seed: u64) {
  expect browser.keeps_page(render_page(grown_page(seed)))
}

test "a summary may hold a linked heading, but no other block" {
  linked = link("/", [el(:h2, [text("x")])])
  expect render_part(nest([:details, :summary], [linked]), :indented) == """
    <details>
      <summary><a href="/"><h2>x</h2></a></summary>
    </details>
    """
  expect outcome(nest([:details, :summary, :a, :p]))
    == "details > summary > a > p: this isn't allowed in summary"
  expect outcome(nest([:details, :summary, :span], [linked]))
    == "details > summary > span > a > h2: this isn't allowed in span"
}

test "a legend or a summary may hold an hgroup" {
  headings = el(:hgroup, [el(:h2, [text("x")]), el(:p, [text("y")])])
  expect outcome(nest([:fieldset, :legend], [headings]))
    == "<fieldset><legend><hgroup><h2>x</h2><p>y</p></hgroup></legend></fieldset>"

  around = each<List<Tag>>([:fieldset, :legend], [:details, :summary])
  expect is_accepted(nest(around, [each(headings, el(:ins, [headings]))]))
  expect outcome(nest(around, [nest([:ins, :hgroup])])).ends_with("hgroup: this needs a heading")
  expect outcome(nest([:address], [nest(around, [el(:ins, [headings])])]))
    .ends_with("hgroup: this isn't allowed in address")
}

test "a datalist may hold a fallback select" {
  choice = nest([:select, :option], [text("Cat")])
  fallback = element(:datalist, [id("l")], [el(:label, [text("or pick "), choice])])
  expect outcome(group([element(:input, [attribute("list", "l")]), fallback]))
    == `<input list="l"><datalist id="l"><label>or pick <select><option>Cat</option></select></label></datalist>`
  expect outcome(nest([:datalist, :div])) == "datalist > div: this isn't allowed in datalist"
}

test "the rules for links and labels apply inside a datalist" {
  expect outcome(link("/", [nest([:datalist, :select])]))
    == "a > datalist > select: this isn't allowed in a"
  expect outcome(el(:label, [el(:input), nest([:datalist, :select])]))
    == "label > datalist > select: the label around this is for another field"
}

test "a datalist that has an option refuses its first other child, before any later problem" {
  for children in [[el(:b), el(:option)], [el(:option), el(:b)], [nest([:b, :p]), el(:option)]] {
    expect outcome(group([el(:datalist, children), el(:li)]))
      == "datalist > b: this isn't allowed in datalist"
  }

  expect outcome(el(:datalist, [nest([:option, :i]), el(:b)]))
    == "datalist > option > i: this isn't allowed in option"
  expect is_accepted(el(:datalist, [el(:b), nest([:datalist, :option]), el(:b)]))
}

test "beside an option, the first child that's neither an option nor a script is at fault" {
  names = List.filled_by(3, _ => each("option", "script", "b", "div", "#text"))
  stray = names.first_where(name => name is not "option" | "script") else return
  children = names.map(name => child_named(name))
  option = fragment("f", [el(:option)])
  for list in [el(:datalist, [option, group(children)]), el(:datalist, [group(children), option])] {
    expect outcome(list) == "datalist > {stray}: this isn't allowed in datalist"
  }
}
