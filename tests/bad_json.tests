import wellnested { Node, Problem, data_block, render_part, script }
import ./helpers { el, is_accepted, outcome }

fn after_a_script(json: Str) -> Node { el(:div, [script("go()"), data_block(json)]) }

fn is_bad_json(json: Str) -> Bool {
  _ = render_part(after_a_script(json)) catch problem {
    return problem.path_text() == "div > script[2]" and problem.reason is :invalid_json(_)
  }

  false
}

fn lists(depth: Size, inner: Str = "") -> Text { "[".repeat(depth) + inner + "]".repeat(depth) }

test "the text has to be exactly one value" {
  expect is_bad_json(each("", "[1,]", "1 2", "NaN", `{a:1}`))
  expect is_bad_json(
    each(" ", "01", "1.", "'a'", "1 // c", "\u{feff}1", "\u{c}1", "1\0", "1</script>")
  )
}

test "a string is judged as it was given, and not as it would be written" {
  expect is_bad_json(each(`"\<"`, `"\u00<"`, `"a`, "\"\n\"", "\"\0\"", "\"\u{1b}\""))
}

test "a value may be of any kind" {
  expect is_accepted(after_a_script(each("true", " false ", "-0", "1e999", `""`, "[ ]", `{ }`)))
}

test "an object can't repeat a name, however it's spelled or wherever it is" {
  repeating = each(`{"a":1,"a":2}`, `{"a":1,"b":2,"\u0061":1}`, `{"<":1,"\u003C":2}`)
  expect is_bad_json(lists(each(0, 1, 99, 100), repeating))
}

expect is_accepted(after_a_script(`[{"a":{"a":"a"},"A":1},{"a":2}]`))

test "JSON nests at most 100 deep" {
  expect is_accepted(after_a_script(lists(64))) and is_accepted(after_a_script(lists(100)))
  expect is_accepted(after_a_script(`{"a":`.repeat(100) + "1" + "}".repeat(100)))
  expect is_bad_json(lists(101)) and is_bad_json("[".repeat(1_000_000))
}

test "the message says what's wrong" {
  expect outcome(data_block("[1,]"))
    == "script: this block's text must be JSON, but has a syntax error at byte 3"
  expect outcome(data_block(`{"a":1,"a":2}`))
    == "script: this block's text has a duplicate key in an object"
  expect outcome(data_block(lists(101)))
    == "script: this block's text is nested more than 100 levels deep"
}

test "halves of surrogate pairs are names of their own" {
  // Each row has the spellings of one name.
  names: List<List<Text>> = [
    [`\ud83d`, `\uD83D`],
    [`\ud83e`],
    [`\ude00`],
    [`\ud83d\ude00`, "😀"],
    [`\ufffd`, "\u{fffd}"],
    [`\\ud83d`, `\u005cud83d`],
    [`\\\ud83d`, `\u005C\ud83d`],
    [`\\\\ud83d`],
    [`\ud7ff`, "\u{d7ff}"],
  ]

  first = each(0..names.size)
  second = each(0..names.size)
  others = each("", `,"\udb00":3,"\udb01":4`)
  for a in names[first] {
    for b in names[second] {
      given = "\{\"{a}\":1,\"{b}\":2{others}}"
      expect if first == second {
        is_bad_json(given)
      } else {
        outcome(data_block(given)).contains(given)
      }
    }
  }
}

test "such names excuse nothing else" {
  halves = `{"\ud800":1,"\ud801":2}`
  expect is_bad_json(each("{halves} 1", "\u{feff}{halves}", "[{halves},{lists(100)}]"))
}
