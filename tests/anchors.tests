// What an address that begins with # means: an id as it's spelled or as it decodes, or else the top
// of the page, a route or a piece of its text.

import wellnested { Node, attribute, element, fragment, group, id, is_safe_link, text }
import ./helpers { input, link, outcome }

fn heading(name: Str) -> Node { element(:h2, [id(name)]) }

test "a link within the page is a reference" {
  expect outcome(fragment("f", [link(" #é%"), input("é%")]))
    == `<a href="#f-1-%C3%A9%25"></a><input id="f-1-é%">`
  expect outcome(link("#x")) == `a: no id "x" is in scope here` and not is_safe_link(" #x")
  expect outcome(fragment("f", [link("#"), link("#top"), link("/a#x")]))
    == `<a href="#"></a><a href="#top"></a><a href="/a#x"></a>`
  expect outcome(fragment("f", [link("#top"), input("top")])).starts_with(`<a href="#f-1-top">`)
}

test "a route or a text fragment is written as it's given" {
  route = link("#/orders/42?tab=a&b", [text("x")])
  expect outcome(each(route, fragment("f", [route]))) == `<a href="#/orders/42?tab=a&amp;b">x</a>`
  for address in ["#/inbox", "#!/inbox", "#:~:text=word", " #/inbox"] {
    expect outcome(link(address)) == "<a href=\"{address}\"></a>"
    expect not is_safe_link(address)
  }

  expect outcome(link("#inbox")) == `a: no id "inbox" is in scope here`
  expect outcome(link("#%FF")) == `a: no id "%FF" is in scope here`
}

test "a NUL in an address that needs no id is written as U+FFFD" {
  expect outcome(link("#top\0")) == "<a href=\"#top\u{fffd}\"></a>"
  expect outcome(link("#/in\0box")) == "<a href=\"#/in\u{fffd}box\"></a>"
}

test "a link's name is looked for as it's spelled, and then decoded" {
  expect outcome(fragment("f", [heading("café"), link("#caf%C3%A9")]))
    == `<h2 id="f-1-café"></h2><a href="#f-1-caf%C3%A9"></a>`
  expect outcome(group([heading("aA"), heading("a%41"), link("#a%41")]))
    .ends_with(`<a href="#a%2541"></a>`)
}

// What may follow a #, what that is once it's decoded, and whether it can do without a target.
table Anchor  | spelled: Str | decoded: Str? | stands_alone: Bool {
  plain       | "aA"         | "aA"          | false
  encoded     | "a%41"       | "aA"          | false
  twice       | "a%2541"     | "a%41"        | false
  lower_case  | "%c3%a9"     | "é"           | false
  plus        | "+%41"       | "+A"          | false
  not_utf8    | "%FF"        | none          | false
  cut_short   | "a%41%"      | none          | false
  top         | "TOP"        | "TOP"         | true
  encoded_top | "%54OP"      | "TOP"         | false
  route       | "/%41"       | "/A"          | true
  bad_route   | "/%FF"       | none          | true
  no_route    | "%2FA"       | "/A"          | false
  bang        | "!"          | "!"           | true
  directive   | ":~:text=a"  | ":~:text=a"   | true
  partial     | ":~a"        | ":~a"         | false
  late        | "aA:~:/!"    | "aA:~:/!"     | false
}

test "a link has the target that it spells, or else decodes to, in its own scope and no other" {
  anchor = each(Anchor.all)

  // The first three are what decoding twice, or leniently, would find.
  var names: List<Str> = ["aA", "\u{fffd}", "aA%"]
  names.push_unique(anchor.spelled)
  if anchor.decoded is some(name) { names.push_unique(name) }

  // The link's scope may lack either of its two names, and the other scope has them all.
  has_spelled = each(true, false)
  has_decoded = each(true, false)
  own = names.filter(
    name => (has_spelled or name != anchor.spelled) and (has_decoded or anchor.decoded != name)
  )

  is_on_page = each(true, false)
  href = attribute("href", "#{anchor.spelled}")
  referrer = element(:a, [if is_on_page { href.on_page() } else { href }])
  (in_copy, in_page, prefix) = if is_on_page { (names, own, "") } else { (own, names, "f-1-") }
  written = outcome(group([
    fragment("f", [referrer, group(in_copy.map(name => heading(name)))]),
    group(in_page.map(name => heading(name))),
  ]))

  meant = own.first_where(name => name == anchor.spelled)
    else own.first_where(name => anchor.decoded == name)
  if meant is some(name) {
    expect written.starts_with("<a href=\"#{prefix}{name.percent_encode()}\">")
  } else if anchor.stands_alone {
    expect written.starts_with("<a href=\"#{anchor.spelled}\">")
  } else {
    expect written == "f() > a: no id \"{anchor.spelled}\" is in scope here"
  }
}

test "a target that's found by decoding is checked like any other" {
  expect outcome(group([link("#%c3%a9"), heading("é"), heading("%C3%A9")]))
    == `h2[2]: a browser would find this in place of the element with the id "é"`
  expect outcome(group([link("#/%41"), element(:noscript, [], [heading("/A")])]))
    .starts_with(`a: "/A" is in a noscript`)
}

test "only an address is decoded, or can be a route" {
  name = each("a%41", "/inbox")
  given = each(attribute("usemap", "#{name}"), attribute("aria-owns", name))
  expect outcome(group([element(:img, [given]), element(:map, [id("aA")])]))
    == "img: no id \"{name}\" is in scope here"
}
