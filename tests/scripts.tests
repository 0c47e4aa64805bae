// Code, and the attributes that take only code. test/misuse.sh tries what mustn't compile.

import wellnested { Problem, attribute, element, flag, render_part, script, style_sheet, trusted }
import ./helpers { is_accepted, outcome, page, page_outcome }

test "code is written as it is" {
  expect outcome(script("if (a < b && c) go()", [attribute("type", "module")]))
    == `<script type="module">if (a < b && c) go()</script>`
  expect page_outcome(page([style_sheet(`p > b { color: red }`)], []))
    .contains(`<style>p > b { color: red }</style>`)
}

test "an attribute that's run or shown as markup takes only code" {
  expect outcome(element(:p, [attribute("onclick", "go()")]))
    == "p: the attribute onclick takes only code, given by `trusted`"
  expect not is_accepted(element(:iframe, [attribute("srcdoc", "<b>")]))
  expect outcome(element(:p, [trusted("onclick", "a < b")])) == `<p onclick="a &lt; b"></p>`
}

test "every event handler takes only code" {
  given = each(attribute("onerror", ""), attribute("onpointerdown", "x"), flag("onfuture-event"))
  expect render_part(element(:img, [given])) fails Problem { reason: :needs_code(_), .. }
}
