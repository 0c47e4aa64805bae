// Which problem is reported, where there are several.

import wellnested { Node, Tag, attribute, data_block, element, group, id }
import ./helpers { el, link, outcome, page, page_outcome, placed }

test "each kind of problem is reported before those that are checked later" {
  faults: List<(Node, Text)> = [
    (
      el(:svg, [element(:use, [id("u"), attribute("href", "#u")])]),
      "svg > use: this has a reference that leads back to it",
    ),
    (link("#x"), `a: no id "x" is in scope here`),
    (element(:p, [id("")]), `p: "" isn't a valid id`),
    (data_block("["), "script: this block's text must be JSON, but ends too soon"),
    (element(:div, [attribute("href", "/")]), "div: this can't have the attribute href"),
    (el(:details), "details: this needs a child summary"),
    (el(:li), "li: this isn't allowed in body"),
  ]

  last = each(0..faults.size)
  expect outcome(group(faults[..last + 1].map(fault => fault.0))) == faults[last].1
}

test "bad JSON is reported after attributes, and before ids" {
  three = group([element(:p, [id("x")]), element(:p, [id("x")]), data_block("[")])
  expect outcome(three) == "script: this block's text must be JSON, but ends too soon"
  expect outcome(group([three, element(:div, [attribute("href", "/")])]))
    == "div: this can't have the attribute href"
}

test "loops are checked last" {
  looping = element(:g, [id("a")], [element(:use, [attribute("href", "#a")])])
  expect outcome(group([el(:svg, [looping]), el(:label)])).starts_with("label: ")
}

test "labels and references are checked in the order of the page, a label's attributes first" {
  expect outcome(group([el(:label), link("#x")]))
    == "label: this label neither names a field nor holds one"
  expect outcome(group([link("#x"), el(:label)])) == `a: no id "x" is in scope here`
  expect outcome(element(:label, [attribute("aria-describedby", "y")]))
    == `label: no id "y" is in scope here`
}

test "a base is checked before an element's own references, and after an earlier element's" {
  base = element(:base, [attribute("href", "/")])
  dangling = attribute("aria-describedby", "y")
  to_top = element(:a, [dangling, attribute("href", "#top")])
  expect page_outcome(page([base], [to_top]))
    == "html > body > a: the page's base can send the address in href to another page, so put this page's path before the #"
  expect page_outcome(page([base], [element(:p, [dangling]), to_top]))
    == `html > body > p: no id "y" is in scope here`
}

test "a target's kind is checked before whether a browser can reach it" {
  clip = element(:clipPath, [id("c")], [element(:use, [attribute("href", "#t")])])
  expect outcome(el(:svg, [clip, element(:rect, [id("t"), attribute("clip-path", "url(#c)")])]))
    == "svg > clipPath > use: this has a reference that leads back to it"

  (tag, why) = each<(Tag, Str)>(
    (:g, `the attribute href can't refer to "t", which is the wrong kind of element`),
    (:rect, `"t" is in a noscript that this isn't in, so it isn't there when scripts run`),
  )
  expect outcome(group([el(:svg, [clip]), el(:noscript, [placed(tag, id("t"))])]))
    == "svg > clipPath > use: {why}"
}
