// A browser doesn't only compare a reference with ids. These tests check that nothing else on an
// accepted page can be found in place of the element that was meant.

import html
import wellnested { Node, attribute, element, fragment, group, id, render_part }
import ./helpers { is_accepted, link, outcome, start_tags }

test "a link isn't taken to an id that's spelled like its encoded name" {
  expect outcome(group([link("#a:b"), element(:p, [id("a:b")]), element(:p, [id("a%3Ab")])]))
    == `p[2]: a browser would find this in place of the element with the id "a:b"`
}

test "an image isn't given an earlier map that has its map's id as a name" {
  mapped = [
    element(:img, [attribute("usemap", "#m")]),
    element(:map, [id("m"), attribute("name", "m")]),
  ]
  expect outcome(group([fragment("f", mapped), group(mapped)]))
    == `f() > map: a browser would find this in place of the element with the id "m"`
}

test "a NUL in a map's name counts as the U+FFFD that it's written as" {
  named = element(:map, [attribute("name", each("m\0", "m\u{fffd}"))])
  meant = element(:map, [id("m\u{fffd}")])
  image = element(:img, [attribute("usemap", "#m\u{fffd}")])
  expect outcome(group([named, meant, image]))
    == "map: a browser would find this in place of the element with the id \"m\u{fffd}\""
  expect is_accepted(group([meant, named, image]))
}

// The standard's "indicated part": an id as the address spells it, or else as that decodes.
fn link_target(tags: [html.Tag], address: Str) -> Size? {
  name = address.trim_prefix("#")
  tags.find_where(tag => tag.get("id") == name)
    else tags.find_where(tag => tag.get("id") == (name.percent_decode() else name))
}

// The standard's "hash-name reference": the first map with that id or that name.
fn map_target(tags: [html.Tag], reference: Str) -> Size? {
  name = reference.trim_prefix("#")
  tags.find_where(tag => tag.name == "map" and (tag.get("id") == name or tag.get("name") == name))
}

// Whether ids are unique, and each reference leads to the element whose title is "meant".
fn is_followed_rightly(source: Str) -> Bool {
  tags = start_tags(source)
  ids = tags.filter_map(tag => tag.get("id"))
  meant = tags.find_where(tag => tag.get("title") == "meant")
  Set.of(ids).size == ids.size
    and tags.all(tag => tag.get("href") is not some(address) or link_target(tags, address) == meant)
    and tags.all(tag => tag.get("usemap") is not some(name) or map_target(tags, name) == meant)
}

// A refusal is only right if the two nodes would go wrong when they're rendered apart and joined.
fn check_together(first: Node, second: Node) {
  source = render_part(group([first, second])) catch _ {
    expect not is_followed_rightly(render_part(first) + render_part(second))
    return
  }

  expect is_followed_rightly(source)
}

// These are spelled like each other once they're encoded, or once a fragment's prefix is added.
const spellings: List<Text> = ["a", "é", "%C3%A9", "%25C3%25A9", "f-1-a", "f-1-%C3%A9"]

test "a page is accepted just if a browser follows its references to what was meant" {
  meant = each(spellings)
  referrer = each(link("#{meant}"), element(:img, [attribute("usemap", "#{meant}")]))

  target = element(:map, [id(meant), attribute("name", meant), attribute("title", "meant")])
  piece = each(group([referrer, target]), fragment("f", [referrer, target]))
  spelling = each(spellings)
  other = each(
    element(:map, [id(spelling)]),
    element(:map, [attribute("name", spelling)]),
    element(:input, [attribute("name", spelling)]),
  )

  check_together(other, piece)
  check_together(piece, other)
}

test "a name takes an id's place just if the two read alike in the HTML, whatever they have" {
  // Only ASCII is ever written as something else. The rest are what it may be mistaken for.
  var endings = List.filled_by(128, code => "{Char(u8(code))}")
  endings.extend(["", "\u{fffd}", "\0\0", "\u{fffd}\0", "\u{fffd}\u{fffd}", "&amp;", "&#27;"])

  meant = "m" + each(endings.filter(ending => ending.bytes.all(c => c > ' ')))
  target = element(:map, [id(meant), attribute("title", "meant")])
  piece = group([element(:img, [attribute("usemap", "#{meant}")]), target])
  for ending in endings {
    other = element(:map, [attribute("name", "m{ending}")])
    check_together(other, piece)
    check_together(piece, other)
  }
}
