#!/bin/sh
# Checks that a data block with a million members is written within twenty seconds, and refused as
# quickly if its last name repeats its first.
set -eu

mkdir -p tmp
trap 'rm -f tmp/large_json.stet tmp/large_json' EXIT

cat >tmp/large_json.stet <<'END'
import wellnested { data_block, render_part }

fn main() {
  [last] = Env.args() else panic("give the last member's name")
  var json = `{"\ud800":0,`
  for at in 0..1_000_000 { json.add("\"n{at}\":\"</script>\",") }
  json.add("\"{last}\":0}")
  source = render_part(data_block(json)) catch problem { return Console.print("{problem}") }
  Console.print("{source.count("</script>")} end tag, {source.count(`\u003c/script`)} escaped")
}
END
stet build tmp/large_json.stet -o tmp/large_json

test "$(timeout 20 tmp/large_json z)" = '1 end tag, 1000000 escaped'
test "$(timeout 20 tmp/large_json '\ud801')" = '1 end tag, 1000000 escaped'
test "$(timeout 20 tmp/large_json '\uD800')" = \
  "script: this block's text has a duplicate key in an object"
