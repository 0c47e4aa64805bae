// A browser doesn't only compare a reference with ids. These tests check that nothing else on an
// accepted page can be found in place of the element that was meant.

import wellnested { attribute, element, fragment, group, id }
import ./helpers { is_accepted }

test "a link isn't taken to an id that's spelled like its encoded name" {
  link = element(:a, [attribute("href", "#a:b")])
  expect not is_accepted(group([link, element(:p, [id("a:b")]), element(:p, [id("a%3Ab")])]))
}

test "an image isn't given an earlier map that has its map's id as a name" {
  mapped = [
    element(:img, [attribute("usemap", "#m")]),
    element(:map, [id("m"), attribute("name", "m")]),
  ]
  expect not is_accepted(group([fragment("f", mapped), group(mapped)]))
}
