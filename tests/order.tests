import wellnested { Node, Tag, group, text }
import ./helpers { el, is_accepted, nest, outcome, page, page_outcome }

fn holding(parent: Tag, children: [Tag]) -> Node { el(parent, children.map(tag => el(tag))) }

test "a page is one html, with a head that has a title and then a body" {
  head = nest([:head, :title])
  expect page_outcome(group([])) == "a page has to be one html element"
  expect page_outcome(group([page([], []), page([], [])]))
    == "html[2]: a page has to be one html element"
  expect page_outcome(el(:html, [head])) == "html: this needs a child body"
  expect page_outcome(el(:html, [el(:body), head]))
    == "html > head: this is out of order among its siblings"
  expect page_outcome(holding(:html, [:head, :body])) == "html > head: this needs a child title"
  expect page_outcome(page([el(:title)], []))
    == "html > head > title[2]: its parent may have only one of these"
}

test "a table's parts come in order" {
  expect is_accepted(holding(:table, [
    :script,
    :caption,
    :colgroup,
    :colgroup,
    :thead,
    :tbody,
    :tbody,
    :tfoot,
  ]))
  expect outcome(holding(:table, [:tbody, :thead]))
    == "table > thead: this is out of order among its siblings"
  expect not is_accepted(holding(:table, [:tfoot, :tbody]))
  expect not is_accepted(holding(:table, [:colgroup, :caption]))
  expect not is_accepted(holding(:table, [:thead, :thead]))
}

test "a summary or a legend comes first, and a figure's caption first or last" {
  expect is_accepted(holding(:details, [:summary, :p])) and is_accepted(holding(:fieldset, [:p]))
  expect outcome(holding(:details, [:p])) == "details: this needs a child summary"
  expect not is_accepted(el(:fieldset, [text("x"), el(:legend)]))
  expect is_accepted(holding(:figure, [:figcaption, :img]))
    and is_accepted(holding(:figure, [:img, :figcaption]))
  expect not is_accepted(holding(:figure, [:img, :figcaption, :img]))
  expect not is_accepted(holding(:figure, [:figcaption, :img, :figcaption]))
}

test "sources come before what they stand in for" {
  expect is_accepted(holding(:picture, [:source, :source, :img]))
  expect not is_accepted(holding(:picture, [:img, :source]))
  expect outcome(holding(:picture, [:source])) == "picture: this needs a child img"
  expect is_accepted(holding(:video, [:source, :track, :p]))
  expect not is_accepted(holding(:video, [:p, :track]))
}

test "each term has a description" {
  pair = holding(:div, [:dt, :dd])
  expect is_accepted(el(:dl)) and is_accepted(el(:dl, [pair, pair]))
  expect is_accepted(holding(:dl, [:dt, :dt, :dd, :dt, :dd, :dd]))
  expect outcome(holding(:dl, [:dd])) == "dl: this needs a child dt"
  expect outcome(holding(:dl, [:dt, :dd, :dt])) == "dl: this needs a child dd"
  expect outcome(el(:dl, [pair, el(:dt), el(:dd)])) == "dl > dt: this isn't allowed in dl"
  expect not is_accepted(el(:dl, [holding(:div, [:dt, :dd, :dt, :dd])]))
}

test "an hgroup has one heading" {
  expect is_accepted(holding(:hgroup, [:p, :h2, :p]))
  expect outcome(holding(:hgroup, [:p])) == "hgroup: this needs a heading"
  expect outcome(holding(:hgroup, [:h1, :h2]))
    == "hgroup > h2: its parent may have only one of these"
}
