#!/bin/sh
# Checks that a chain of 50,000 groups, with 2^50,000 ways through it, is accepted within ten
# seconds, and refused as quickly once it's closed into a loop.
set -eu

mkdir -p tmp
trap 'rm -f tmp/chain.stet tmp/chain' EXIT

cat >tmp/chain.stet <<'END'
import wellnested { attribute, element, id, render_part }

const length = 50_000

fn main() {
  [last] = Env.args() else panic("give the id that the last group names")
  var children = List.filled_by(length, at => {
    next = if at + 1 == length { "#{last}" } else { "#n{at + 2}" }
    reuse = element(:use, [attribute("href", next)])
    element(:g, [id("n{at + 1}")], [reuse, reuse])
  })
  children.push(element(:circle, [id("n{length + 1}")]))
  source = render_part(element(:svg, [], children)) catch problem {
    return Console.print("{problem}")
  }

  Console.print("{source.count("<use href=")} uses")
}
END
stet build tmp/chain.stet -o tmp/chain

test "$(timeout 10 tmp/chain n50001)" = '100000 uses'
test "$(timeout 10 tmp/chain n1)" = 'svg > g > use: this has a reference that leads back to it'
