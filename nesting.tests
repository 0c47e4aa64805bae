import ./tests/browser

// Tries every tag in every chain that's accepted, down to `levels` below these ancestors.
fn explore(edit ancestors: List<Tag>, edit names: List<Text>, levels: Int, edit seen: Set<Tag>) {
  for tag in Tag.all {
    if element_refusal(ancestors, Element { tag, children: [] }) is not none { continue }
    if not browser.keeps_element(names, tag.name) { panic("{names} doesn't keep {tag.name}") }
    seen.add(tag)
    if levels == 1 { continue }
    ancestors.push(tag)
    names.push(tag.name)
    explore(edit ancestors, edit names, levels - 1, edit seen)
    _ = ancestors.pop()
    _ = names.pop()
  }
}

test "a browser keeps every short chain that's accepted, and every tag has a place" {
  set_time_limit(120s)

  var seen = Set<Tag>()
  starts: List<List<Tag>> = [[], [:html, :head], [:html, :body], [:html, :body, :table, :tbody]]
  for start in starts {
    var ancestors = copy start, names = start.map(tag => "{tag.name}")
    explore(edit ancestors, edit names, 3, edit seen)
  }

  expect seen.size == Tag.all.size
}
