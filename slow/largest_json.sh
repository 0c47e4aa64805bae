#!/bin/sh
# Checks the names of a data block of 1 GiB less a byte, which is filled by one string or by over
# 80 million members. It takes over two minutes and 6 GB. Run it from the project's top.
set -eu

mkdir -p tmp
trap 'rm -f tmp/largest_json.stet tmp/largest_json' EXIT

cat >tmp/largest_json.stet <<'END'
import wellnested { data_block, render_part }

fn main() {
  [filling, last] = Env.args() else panic("give the filling and the last member's name")
  ending = "\"{last}\":0}"
  room = (1 << 30) - 1 - ending.size
  var json = `{"\ud800":0,`
  if filling == "string" { json.add(`"s":"` + `\\`.repeat((room - 20) / 2) + `",`) }
  while json.size + 20 < room { json.add("\"{json.size.hex(1)}\":0,") }
  json.add(" ".repeat(room - json.size) + ending)
  source = render_part(data_block(json)) catch problem { return Console.print("{problem}") }
  Console.print(if source.contains(json) { "written as given" } else { "changed" })
}
END
stet build tmp/largest_json.stet -o tmp/largest_json

for filling in string members; do
  test "$(timeout 300 tmp/largest_json $filling '\ud801')" = 'written as given'
  test "$(timeout 300 tmp/largest_json $filling '\ud800')" = \
    "script: this block's text has a duplicate key in an object"
done
