#!/bin/sh
# Checks that a string of 190,000,000 backslashes makes no difference to whether a data block's
# names count as repeated.
set -eu

mkdir -p tmp
trap 'rm -f tmp/long_string.stet tmp/long_string' EXIT

cat >tmp/long_string.stet <<'END'
import wellnested { data_block, render_part }

fn main() {
  [second] = Env.args() else panic("give the second member's name")
  json = `{"\ud800":1,"` + "{second}\":\"" + "\\".repeat(190_000_000) + `"}`
  source = render_part(data_block(json)) catch problem { return Console.print("{problem}") }
  is_kept = source == `<script type="application/json">` + json + "</script>"
  Console.print(if is_kept { "written as given" } else { "changed" })
}
END
stet build tmp/long_string.stet -o tmp/long_string

test "$(timeout 60 tmp/long_string '\ud801')" = 'written as given'
test "$(timeout 60 tmp/long_string '\ud800')" = \
  "script: this block's text has a duplicate key in an object"
