// A browser doesn't only compare a reference with ids. These tests check that nothing else on an
// accepted page can be found in place of the element that was meant.

import html
import wellnested { Node, attribute, element, fragment, group, id, is_safe_link, render_part, text }
import ./helpers { is_accepted, link, outcome, start_tags }

test "a link isn't taken to an id that's spelled like its encoded name" {
  expect outcome(group([link("#a:b"), element(:p, [id("a:b")]), element(:p, [id("a%3Ab")])]))
    == `p[2]: a browser would find this in place of the element with the id "a:b"`
}

test "an image isn't given an earlier map that has its map's id as a name" {
  mapped = [
    element(:img, [attribute("usemap", "#m")]),
    element(:map, [id("m"), attribute("name", "m")]),
  ]
  expect outcome(group([fragment("f", mapped), group(mapped)]))
    == `f() > map: a browser would find this in place of the element with the id "m"`
}

test "a NUL in a map's name counts as the U+FFFD that it's written as" {
  named = element(:map, [attribute("name", each("m\0", "m\u{fffd}"))])
  meant = element(:map, [id("m\u{fffd}")])
  image = element(:img, [attribute("usemap", "#m\u{fffd}")])
  expect outcome(group([named, meant, image]))
    == "map: a browser would find this in place of the element with the id \"m\u{fffd}\""
  expect is_accepted(group([meant, named, image]))
}

// The standard's "indicated part": an id as the address spells it, or else as that decodes.
fn link_target(tags: [html.Tag], address: Str) -> Size? {
  name = address.trim_prefix("#")
  tags.find_where(tag => tag.get("id") == name)
    else tags.find_where(tag => tag.get("id") == (name.percent_decode() else name))
}

// The standard's "hash-name reference": the first map with that id or that name.
fn map_target(tags: [html.Tag], reference: Str) -> Size? {
  name = reference.trim_prefix("#")
  tags.find_where(tag => tag.name == "map" and (tag.get("id") == name or tag.get("name") == name))
}

// Whether ids are unique, and each reference leads to the element whose title is "meant".
fn is_followed_rightly(source: Str) -> Bool {
  tags = start_tags(source)
  ids = tags.filter_map(tag => tag.get("id"))
  meant = tags.find_where(tag => tag.get("title") == "meant")
  Set.of(ids).size == ids.size
    and tags.all(tag => tag.get("href") is not some(address) or link_target(tags, address) == meant)
    and tags.all(tag => tag.get("usemap") is not some(name) or map_target(tags, name) == meant)
}

// A refusal is only right if the two nodes would go wrong when they're rendered apart and joined.
fn check_together(first: Node, second: Node) {
  source = render_part(group([first, second])) catch _ {
    expect not is_followed_rightly(render_part(first) + render_part(second))
    return
  }

  expect is_followed_rightly(source)
}

// These are spelled like each other once they're encoded, or once a fragment's prefix is added.
const spellings: List<Text> = ["a", "é", "%C3%A9", "%25C3%25A9", "f-1-a", "f-1-%C3%A9"]

test "a page is accepted just if a browser follows its references to what was meant" {
  meant = each(spellings)
  referrer = each(link("#{meant}"), element(:img, [attribute("usemap", "#{meant}")]))

  target = element(:map, [id(meant), attribute("name", meant), attribute("title", "meant")])
  piece = each(group([referrer, target]), fragment("f", [referrer, target]))
  spelling = each(spellings)
  other = each(
    element(:map, [id(spelling)]),
    element(:map, [attribute("name", spelling)]),
    element(:input, [attribute("name", spelling)]),
  )

  check_together(other, piece)
  check_together(piece, other)
}

test "a name takes an id's place just if the two read alike in the HTML, whatever they have" {
  // Only ASCII is ever written as something else. The rest are what it may be mistaken for.
  var endings = List.filled_by(128, code => "{Char(u8(code))}")
  endings.extend(["", "\u{fffd}", "\0\0", "\u{fffd}\0", "\u{fffd}\u{fffd}", "&amp;", "&#27;"])

  meant = "m" + each(endings.filter(ending => ending.bytes.all(c => c > ' ')))
  target = element(:map, [id(meant), attribute("title", "meant")])
  piece = group([element(:img, [attribute("usemap", "#{meant}")]), target])
  for ending in endings {
    other = element(:map, [attribute("name", "m{ending}")])
    check_together(other, piece)
    check_together(piece, other)
  }
}

fn heading(name: Str) -> Node { element(:h2, [id(name)]) }

test "a route or a text fragment is written as it's given" {
  route = link("#/orders/42?tab=a&b", [text("x")])
  expect outcome(each(route, fragment("f", [route]))) == `<a href="#/orders/42?tab=a&amp;b">x</a>`
  for address in ["#/inbox", "#!/inbox", "#:~:text=word", " #/inbox"] {
    expect outcome(link(address)) == "<a href=\"{address}\"></a>"
    expect not is_safe_link(address)
  }

  expect outcome(link("#inbox")) == `a: no id "inbox" is in scope here`
  expect outcome(link("#%FF")) == `a: no id "%FF" is in scope here`
}

test "a link's name is looked for as it's spelled, and then decoded" {
  expect outcome(fragment("f", [heading("café"), link("#caf%C3%A9")]))
    == `<h2 id="f-1-café"></h2><a href="#f-1-caf%C3%A9"></a>`
  expect outcome(group([heading("aA"), heading("a%41"), link("#a%41")]))
    .ends_with(`<a href="#a%2541"></a>`)
}

// What may follow a #, what that is once it's decoded, and whether it can do without a target.
table Anchor  | spelled: Str | decoded: Str? | stands_alone: Bool {
  plain       | "aA"         | "aA"          | false
  encoded     | "a%41"       | "aA"          | false
  twice       | "a%2541"     | "a%41"        | false
  lower_case  | "%c3%a9"     | "é"           | false
  plus        | "+%41"       | "+A"          | false
  not_utf8    | "%FF"        | none          | false
  cut_short   | "a%41%"      | none          | false
  top         | "TOP"        | "TOP"         | true
  encoded_top | "%54OP"      | "TOP"         | false
  route       | "/%41"       | "/A"          | true
  bad_route   | "/%FF"       | none          | true
  no_route    | "%2FA"       | "/A"          | false
  bang        | "!"          | "!"           | true
  directive   | ":~:text=a"  | ":~:text=a"   | true
  partial     | ":~a"        | ":~a"         | false
  late        | "aA:~:/!"    | "aA:~:/!"     | false
}

test "a link has the target that it spells, or else decodes to, in its own scope and no other" {
  anchor = each(Anchor.all)

  // The first three are what decoding twice, or leniently, would find.
  var names: List<Str> = ["aA", "\u{fffd}", "aA%"]
  names.push_unique(anchor.spelled)
  if anchor.decoded is some(name) { names.push_unique(name) }

  // The link's scope may lack either of its two names, and the other scope has them all.
  has_spelled = each(true, false)
  has_decoded = each(true, false)
  own = names.filter(
    name => (has_spelled or name != anchor.spelled) and (has_decoded or anchor.decoded != name)
  )

  is_on_page = each(true, false)
  href = attribute("href", "#{anchor.spelled}")
  referrer = element(:a, [if is_on_page { href.on_page() } else { href }])
  (in_copy, in_page, prefix) = if is_on_page { (names, own, "") } else { (own, names, "f-1-") }
  written = outcome(group([
    fragment("f", [referrer, group(in_copy.map(name => heading(name)))]),
    group(in_page.map(name => heading(name))),
  ]))

  meant = own.first_where(name => name == anchor.spelled)
    else own.first_where(name => anchor.decoded == name)
  if meant is some(name) {
    expect written.starts_with("<a href=\"#{prefix}{name.percent_encode()}\">")
  } else if anchor.stands_alone {
    expect written.starts_with("<a href=\"#{anchor.spelled}\">")
  } else {
    expect written == "f() > a: no id \"{anchor.spelled}\" is in scope here"
  }
}

test "a target that's found by decoding is checked like any other" {
  expect outcome(group([link("#%c3%a9"), heading("é"), heading("%C3%A9")]))
    == `h2[2]: a browser would find this in place of the element with the id "é"`
  expect outcome(group([link("#/%41"), element(:noscript, [], [heading("/A")])]))
    .starts_with(`a: "/A" is in a noscript`)
}

test "only an address is decoded, or can be a route" {
  name = each("a%41", "/inbox")
  given = each(attribute("usemap", "#{name}"), attribute("aria-owns", name))
  expect outcome(group([element(:img, [given]), element(:map, [id("aA")])]))
    == "img: no id \"{name}\" is in scope here"
}
