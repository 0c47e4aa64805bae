#!/bin/sh
# Checks that a tree that's far too deep is refused, whatever has been done to it. This needs a
# built program, since a test in Stet can go much deeper before its stack runs out.
set -eu

mkdir -p tmp
trap 'rm -f tmp/too_deep.stet tmp/too_deep' EXIT

cat >tmp/too_deep.stet <<'END'
import wellnested { element, group, render_part }

fn main() {
  for depth in [500_000, 2_000_000] {
    var node = element(:p)
    for _ in 0..depth { node = group([node]) }
    Console.print(render_part(node.with_class("a")) catch problem { "{problem}" })
    Console.print(render_part(node.unindented()) catch problem { "{problem}" })
  }
}
END
stet build tmp/too_deep.stet -o tmp/too_deep

refusal='this is nested more than 4096 levels deep'
printed=$(tmp/too_deep)
printf '%s\n' "$printed"
test "$printed" = "$(printf '%s\n' "$refusal" "$refusal" "$refusal" "$refusal")"
