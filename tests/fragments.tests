import wellnested { Node, element, fragment, group, id, slot, text }
import ./helpers { el, is_accepted, outcome }

fn rule(name: Str) -> Node { element(:hr, [id(name)]) }

fn card(take contents: List<Node> = []) -> Node { fragment("card", [rule("top"), slot(contents)]) }

test "each copy of a fragment has its own ids, and the page's are kept" {
  expect outcome(group([card(), rule("top"), fragment("note", [rule("top")]), card()]))
    == `<hr id="card-1-top"><hr id="top"><hr id="note-1-top"><hr id="card-2-top">`
}

test "a slot's ids are its caller's" {
  expect outcome(card([rule("top")])) == `<hr id="card-1-top"><hr id="top">`
  expect outcome(fragment("panel", [card([rule("a"), slot([rule("b")])])]))
    == `<hr id="card-1-top"><hr id="panel-1-a"><hr id="b">`
  expect outcome(slot([rule("a")])) == `<hr id="a">`
}

test "a generated id steps aside for one that's spelled the same" {
  expect outcome(group([card(), rule("card-1-top"), rule("card-1-top_")]))
    == `<hr id="card-1-top__"><hr id="card-1-top"><hr id="card-1-top_">`
  expect outcome(group([fragment("a", [rule("1-b")]), fragment("a-1", [rule("b")])]))
    == `<hr id="a-1-1-b"><hr id="a-1-1-b_">`
}

test "an id that's given twice in one scope is refused" {
  expect outcome(group([rule("a"), rule("a")])) == `hr[2]: the id "a" is already in use`
  expect outcome(fragment("f", [rule("a"), rule("a")]))
    == `f() > hr[2]: the id "a" is already in use`
}

test "a fragment can set one of the page's ids, but only once" {
  banner = fragment("banner", [element(:hr, [id("a").on_page()])])
  expect outcome(banner) == `<hr id="a">`
  expect outcome(group([banner, banner])) == `banner()[2] > hr: the id "a" is already in use`
  expect not is_accepted(group([banner, rule("a")]))
}

test "an id can't be empty, or have whitespace or a control character" {
  name = each("", "a b", "a\n", "a\0")
  expect not is_accepted(rule(name)) and not is_accepted(fragment("f", [rule(name)]))
  expect outcome(fragment("my card", [rule("a")]))
    == `my card() > hr: "my card-1-a" isn't a valid id`
}

test "a fragment is checked where it's used, and is named in the path" {
  expect outcome(el(:div, [card(), card([el(:li)])]))
    == "div > card()[2] > #slot > li: this isn't allowed in div"
  expect outcome(el(:p, [card()])) == "p > card() > hr: this isn't allowed in p"
  expect is_accepted(el(:ul, [fragment("row", [el(:li, [text("x")])])]))
  expect not is_accepted(el(:table, [fragment("f", [el(:tbody)]), slot([el(:thead)])]))
}

test "classes reach a fragment's outermost elements" {
  expect outcome(card([el(:p)]).with_class("k"))
    == `<hr id="card-1-top" class="k"><p class="k"></p>`
}
