import wellnested { Tag, data_block, group, script, text }
import ./helpers { child_named, el, holding, is_accepted, nest, outcome, page, page_outcome }

test "a page is one html, with a head that has a title and then a body" {
  head = nest([:head, :title])
  expect page_outcome(group([])) == "a page has to be one html element"
  expect page_outcome(group([page([], []), page([], [])]))
    == "html[2]: a page has to be one html element"
  expect page_outcome(el(:html, [head])) == "html: this needs a child body"
  expect page_outcome(el(:html, [el(:body), head]))
    == "html > head: this is out of order among its siblings"
  expect page_outcome(holding(:html, [:head, :body])) == "html > head: this needs a child title"
  expect page_outcome(page([el(:title)], []))
    == "html > head > title[2]: its parent may have only one of these"
  expect page_outcome(page([el(:base), el(:base)], []))
    == "html > head > base[2]: its parent may have only one of these"
}

test "a table's parts come in order" {
  expect is_accepted(holding(:table, [
    :script,
    :caption,
    :colgroup,
    :colgroup,
    :thead,
    :tbody,
    :tbody,
    :tfoot,
  ]))
  expect outcome(holding(:table, [:tbody, :thead]))
    == "table > thead: this is out of order among its siblings"
  expect not is_accepted(holding(:table, [:tfoot, :tbody]))
  expect not is_accepted(holding(:table, [:colgroup, :caption]))
  expect not is_accepted(holding(:table, [:thead, :thead]))
}

test "a summary or a legend comes first, and a figure's caption first or last" {
  expect is_accepted(holding(:details, [:summary, :p])) and is_accepted(holding(:fieldset, [:p]))
  expect outcome(holding(:details, [:p])) == "details: this needs a child summary"
  expect not is_accepted(el(:fieldset, [text("x"), el(:legend)]))
  expect is_accepted(holding(:figure, [:figcaption, :img]))
    and is_accepted(holding(:figure, [:img, :figcaption]))
  expect not is_accepted(holding(:figure, [:img, :figcaption, :img]))
  expect not is_accepted(holding(:figure, [:figcaption, :img, :figcaption]))
}

test "sources come before what they stand in for" {
  expect is_accepted(holding(:picture, [:source, :source, :img]))
  expect not is_accepted(holding(:picture, [:img, :source]))
  expect outcome(holding(:picture, [:source])) == "picture: this needs a child img"
  expect is_accepted(holding(:video, [:source, :track, :p]))
  expect not is_accepted(holding(:video, [:p, :track]))
}

test "each term has a description" {
  pair = holding(:div, [:dt, :dd])
  expect is_accepted(el(:dl)) and is_accepted(el(:dl, [pair, pair]))
  expect is_accepted(holding(:dl, [:dt, :dt, :dd, :dt, :dd, :dd]))
  expect outcome(holding(:dl, [:dd])) == "dl: this needs a child dt"
  expect outcome(holding(:dl, [:dt, :dd, :dt])) == "dl: this needs a child dd"
  expect outcome(el(:dl, [pair, el(:dt), el(:dd)])) == "dl > dt: this isn't allowed in dl"
  expect outcome(el(:dl, [holding(:div, [:dt, :dd, :script, :dt, :dd])]))
    == "dl > div > dt[2]: this is out of order among its siblings"
  expect not is_accepted(el(:dl, [holding(:div, [:dt, :dd, :dt, :dd])]))
}

test "scripts may stand anywhere in a group of terms, but don't count as one" {
  expect outcome(nest([:dl, :div], [data_block("1"), el(:dt), script("go()"), el(:dd)]))
    == `<dl><div><script type="application/json">1</script><dt></dt><script>go()</script><dd></dd></div></dl>`
  expect outcome(nest([:dl, :div], [script("go()")])) == "dl > div: this needs a child dt"
}

test "an hgroup has one heading" {
  expect is_accepted(holding(:hgroup, [:p, :h2, :p]))
  expect outcome(holding(:hgroup, [:p])) == "hgroup: this needs a heading"
  expect outcome(holding(:hgroup, [:h1, :h2]))
    == "hgroup > h2: its parent may have only one of these"
}

// The standard's content models, as patterns for `fits`, of which one has to match. Text is "#".
table content_models(parent: Tag) -> List<Text> {
  :table           => ["caption? colgroup* thead? tbody* tfoot?"]
  :dl              => ["dt dt/dd* dd", "div*"]
  :hgroup          => ["p* h1/h2 p*"]
  :picture         => ["source* img"]
  :details         => ["summary p/#*"]
  :fieldset        => ["legend? p/#*"]
  :figure          => ["figcaption? p/#*", "p/#* figcaption"]
  :audio or :video => ["source* track* p/#*"]
  :datalist        => ["option*", "b/select/#*"]
  else             => []
}

// Each term is some names with a / between them, and may end in ? or * as in a regular expression.
fn fits(terms: [Str], names: [Str]) -> Bool {
  term = terms.first() else return names.is_empty()
  is_optional = term.ends_with("?") or term.ends_with("*")
  if is_optional and fits(terms[1..], names) { return true }
  name = names.first() else return false
  term.trim_suffix("?").trim_suffix("*").split('/').has(name)
    and fits(if term.ends_with("*") { terms } else { terms[1..] }, names[1..])
}

// Tries `children`, and each way of adding up to `room` more.
fn try_orders(parent: Tag, choices: Str, children: Str, room: Int) {
  node = el(parent, children.words().map(name => child_named(name)))
  counted = children.words().filter(name => name != "script")
  is_allowed = content_models(parent).any(model => fits(model.words().list(), counted))
  expect (children, is_accepted(node)) == (children, is_allowed)
  if room == 0 { return }
  for name in choices.words() { try_orders(parent, choices, "{children}{name} ", room - 1) }
}

test "a short list of children is accepted just if the standard allows its order" {
  (parent, choices) = each<(Tag, Str)>(
    (:table, "caption colgroup thead tbody tfoot script"),
    (:dl, "dt dd div script"),
    (:hgroup, "p h1 h2 script"),
    (:picture, "source img script"),
    (:details, "summary p #"),
    (:fieldset, "legend p #"),
    (:figure, "figcaption p #"),
    (:audio, "source track p #"),
    (:video, "source track p #"),
    (:datalist, "option script b select p #"),
  )

  try_orders(parent, choices, "", 4)
}
