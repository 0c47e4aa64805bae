import html
import wellnested { attribute, class, element, flag, group, id, render_part, text }
import ./helpers { el, outcome }

test "attributes are written in order, and a flag only when it's on" {
  attributes = [
    attribute("name", "a\"b"),
    flag("required"),
    flag("disabled", false),
    attribute("data-row", "7"),
  ]
  expect outcome(element(:input, attributes)) == `<input name="a&quot;b" required="" data-row="7">`
}

test "a value never becomes another attribute, and reads back as itself" (value: Text) {
  tokens = html.tokens(render_part(element(:img, [attribute("alt", value)])))
  expect tokens is [:start(tag)] and tag.attributes == [("alt", value.replace("\0", "\u{fffd}"))]
}

test "an attribute has to suit its element, and be given once" {
  expect outcome(element(:div, [attribute("href", "/")]))
    == "div: this can't have the attribute href"
  expect outcome(element(:p, [attribute("lang", "en"), attribute("lang", "fr")]))
    == "p: the attribute lang is given twice"
}

test "class lists are merged where the first one stood" {
  attributes = [class(" a\tb "), attribute("lang", "en"), attribute("class", "c a")]
  expect outcome(element(:p, attributes).with_class("b B")) == `<p class="a b c B" lang="en"></p>`
  expect outcome(element(:p, [class(" ")])) == "<p></p>"
  expect outcome(group([el(:p, [el(:b)]), text("x"), group([el(:hr)])]).with_class("k"))
    == `<p class="k"><b></b></p>x<hr class="k">`
}

test "two classes that are written alike are one" {
  expect outcome(element(:p, [class("a\0"), class("b"), class("a\u{fffd}")]))
    == "<p class=\"a\u{fffd} b\"></p>"
}

type Word = red | green | blue | gray

test "merging loses no class and repeats none" (lists: List<List<Word>>) {
  var expected = List<Text>()
  for list in lists {
    for word in list { expected.push_unique(word.name) }
  }

  node = element(:hr, lists.map(list => class(list.map(word => word.name).join(" "))))
  expect outcome(node)
    == if expected.is_empty() { "<hr>" } else { "<hr class=\"{expected.join(" ")}\">" }
}

test "a browser reads each class once, however it was spelled" {
  spellings: List<Str> = [
    "\0",
    "\u{fffd}",
    "\0\u{fffd}",
    "\u{fffd}\0",
    "\u{1b}",
    "&#27;",
    "&",
    "&amp;",
  ]
  given = [each(spellings), each(spellings), each(spellings)]
  var expected = List<Text>()
  for word in given { expected.push_unique(word.replace("\0", "\u{fffd}")) }

  source = render_part(element(:hr, [class("{given[0]} {given[1]}")]).with_class(given[2]))
  expect html.tokens(source) is [:start(tag)] and tag.get("class") == expected.join(" ")
}

test "two long runs of lists on one element are merged within the time limit" {
  lists = List.filled(200_000, class("a")) + List.filled(200_000, attribute("aria-owns", "x"))
  expect outcome(group([element(:hr, lists), element(:hr, [id("x")])]))
    == `<hr class="a" aria-owns="x"><hr id="x">`
}
