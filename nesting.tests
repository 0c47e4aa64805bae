import ./tests/browser
import ./tests/standard

// Tries every tag in every chain that's accepted, down to `levels` below these ancestors.
fn explore(edit ancestors: List<Tag>, edit names: List<Text>, levels: Int, edit seen: Set<Tag>) {
  if (text_refusal(ancestors) is none) != standard.allows_text(names) {
    panic("the standard disagrees about text in {names}")
  }

  for tag in Tag.all {
    is_accepted = element_refusal(ancestors, Element { tag, children: [] }) is none
    if is_accepted != standard.allows_element(names, tag.name) {
      panic("the standard disagrees about {tag.name} in {names}")
    }

    if not is_accepted { continue }
    if not browser.keeps_element(names, tag.name) { panic("{names} doesn't keep {tag.name}") }
    seen.add(tag)
    if levels == 1 { continue }
    ancestors.push(tag)
    names.push(tag.name)
    explore(edit ancestors, edit names, levels - 1, edit seen)
    _ = ancestors.pop()
    _ = names.pop()
  }
}

test "a short chain is accepted just if the standard allows it, and a browser then keeps it" {
  set_time_limit(120s)

  var seen = Set<Tag>()
  starts: List<List<Tag>> = [
    [],
    [:html, :head],
    [:html, :body],
    [:html, :body, :table, :tbody],
    [:html, :body, :details, :summary],
    [:html, :body, :fieldset, :legend],
    [:html, :body, :svg],
    [:html, :body, :svg, :a],
  ]
  for start in starts {
    var ancestors = copy start, names = start.map(tag => "{tag.name}")
    explore(edit ancestors, edit names, 3, edit seen)
  }

  expect seen.size == Tag.all.size
}
