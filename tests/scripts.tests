import wellnested { attribute, element, is_safe_link, script, style_sheet, trusted }
import ./helpers { is_accepted, outcome, page, page_outcome }

test "code is written as it is" {
  expect outcome(script("if (a < b && c) go()", [attribute("type", "module")]))
    == `<script type="module">if (a < b && c) go()</script>`
  expect page_outcome(page([style_sheet(`p > b { color: red }`)], []))
    .contains(`<style>p > b { color: red }</style>`)
}

test "an attribute that's run or shown as markup takes only code" {
  expect outcome(element(:p, [attribute("onclick", "go()")]))
    == "p: the attribute onclick takes only code, given by `trusted`"
  expect not is_accepted(element(:iframe, [attribute("srcdoc", "<b>")]))
  expect outcome(element(:p, [trusted("onclick", "a < b")])) == `<p onclick="a &lt; b"></p>`
}

test "an address that could run a script is refused, however it's disguised" {
  address = each(
    "javascript:go()",
    " \u{1}JavaScript:go()",
    "java\tscr\nipt\r:go()",
    "data:text/html,x",
    "data:image/svg+xml,x",
  )
  expect not is_safe_link(address)
  expect outcome(element(:a, [attribute("href", address)])) == "a: the address in href isn't safe"
  expect not is_accepted(element(:form, [attribute("action", address)]))
  expect not is_accepted(element(:button, [attribute("formaction", address)]))
  expect not is_accepted(element(:iframe, [attribute("src", address)]))
  expect not is_accepted(element(:object, [attribute("data", address)]))
}

test "ordinary addresses are accepted" {
  address = each(
    "",
    "/a:b",
    "?q=a:b",
    "10:30.html",
    ":",
    "é:x",
    "HTTPS://a.test/",
    "//a.test",
    "mailto:a@a.test",
  )
  expect is_safe_link(address) and is_accepted(element(:a, [attribute("href", address)]))
}

expect is_accepted(element(:img, [attribute("src", "data:image/png;base64,AAAA")]))
expect is_accepted(element(:a, [trusted("href", "magnet:?xt=1")]))

test "only the programmer can take scripts from another site" {
  address = each("https://a.test/x.js", "//a.test/x.js", " /\t\\a.test/x.js")
  expect not is_accepted(element(:script, [attribute("src", address)]))
  expect page_outcome(page([element(:base, [attribute("href", address)])], []))
    == "html > head > base: the address in href isn't safe"
  expect is_accepted(element(:script, [attribute("src", "/app.js?v=7")]))
  expect is_accepted(element(:script, [trusted("src", "https://a.test/x.js")]))
}
