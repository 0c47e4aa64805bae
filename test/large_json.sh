#!/bin/sh
# Checks that a data block's size makes no difference to whether its last name repeats its first.
# It's filled by a million members, which may take twenty seconds, or by a string of 190,000,000
# backslashes, which may take sixty.
set -eu

mkdir -p tmp
trap 'rm -f tmp/large_json.stet tmp/large_json' EXIT

cat >tmp/large_json.stet <<'END'
import wellnested { data_block, render_part }

fn main() {
  [filling, last] = Env.args() else panic("give the filling and the last member's name")
  var json = `{"\ud800":0,`
  if filling == "members" {
    for at in 0..1_000_000 { json.add("\"n{at}\":\"</script>\",") }
    json.add("\"{last}\":0}")
  } else {
    json.add("\"{last}\":\"" + "\\".repeat(190_000_000) + `"}`)
  }

  source = render_part(data_block(json)) catch problem { return Console.print("{problem}") }
  escaped = json.replace("</script>", `\u003c/script\u003e`)
  is_kept = source == `<script type="application/json">` + escaped + "</script>"
  Console.print(if is_kept { "kept, with its end tags escaped" } else { "changed" })
}
END
stet build tmp/large_json.stet -o tmp/large_json

kept='kept, with its end tags escaped'
repeated="script: this block's text has a duplicate key in an object"

test "$(timeout 20 tmp/large_json members z)" = "$kept"
test "$(timeout 20 tmp/large_json members '\ud801')" = "$kept"
test "$(timeout 20 tmp/large_json members '\uD800')" = "$repeated"
test "$(timeout 60 tmp/large_json string '\ud801')" = "$kept"
test "$(timeout 60 tmp/large_json string '\ud800')" = "$repeated"
