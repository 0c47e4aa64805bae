#!/bin/sh
# Checks that a caller's program doesn't compile if it could make markup of a visitor's text. No
# test in Stet can show that, since it would have to compile too.
set -eu

mkdir -p tmp
program=tmp/misuse.stet
trap 'rm -f "$program"' EXIT
failures=0

# Checks a program that has the line $1, and leaves what the compiler said in `report`.
compiles() {
  cat >"$program" <<END
import wellnested as w

fn build(visitor: Text) {
  Console.print(visitor)
  $1
}

fn main() { build("x") }
END
  report=$(stet check "$program" 2>&1)
}

complain() {
  printf '%s\n%s\n\n' "$1" "$report" >&2
  failures=$((failures + 1))
}

accepted() {
  compiles "$1" || complain "This should compile: $1"
}

# The line $2 has to be refused, with an error that has the words $1.
refused() {
  if compiles "$2"; then
    complain "This shouldn't compile: $2"
  elif ! printf '%s' "$report" | grep -F "$program:5:" | grep -qF -e "$1"; then
    complain "This should be refused with \"$1\": $2"
  fi
}

# These show that the lines below are refused for their names and their code, and nothing else.
accepted '_ = [w.attribute("data-a", visitor), w.flag("hidden"), w.trusted("onclick", "go()")]'
accepted '_ = [w.script(`a < b; "<\/script></p>"`), w.style_sheet(`p > b { color: red }`)]'

# A name has to be one of HTML's or SVG's.
for name in '' hreff HREF viewbox stroke-widht onClick \
  aria-lable data- 'data-a b' 'data-a>' 'data-a=b' 'data-a\"' 'on a'; do
  refused 'HTML has no attribute' "_ = w.attribute(\"$name\", visitor)"
done
refused 'HTML has no attribute' '_ = w.flag("a><b")'
refused 'HTML has no attribute' '_ = w.trusted("a><b", "go()")'

# Code can't end its own element or a noscript around it, or hide its end tag in a comment.
for hazard in '</script' '</style' '</noscript' '<!--'; do
  capitals=$(printf '%s' "$hazard" | tr a-z A-Z)
  refused "Code can't contain $hazard." "_ = w.script(\"a $hazard> b\")"
  refused "Code can't contain $hazard." "_ = w.style_sheet(\"$capitals\")"
done

# Neither a name nor code can come from a variable, in whole or in part.
refused type-mismatch '_ = w.attribute(visitor, "x")'
refused type-mismatch '_ = w.flag(visitor)'
refused type-mismatch '_ = w.trusted(visitor, "go()")'
refused type-mismatch '_ = w.trusted("onclick", visitor)'
refused type-mismatch '_ = w.script(visitor)'
refused type-mismatch '_ = w.style_sheet(visitor)'
refused unmet-trait '_ = w.attribute("data-{visitor}", "x")'
refused unmet-trait '_ = w.script("go({visitor})")'

# Nor is there a way around the literals.
refused not-listed '_ = w.Code.fill(visitor)'
refused not-listed '_ = w.AttributeName.plan([visitor], [])'
refused private-field '_ = w.Code { text: visitor }'
refused private-field '_ = w.Attribute { name: "onclick", value: visitor, is_trusted: true }'
refused private-field 'var given = w.trusted("onclick", "go()"); given.value = visitor'
refused private-field 'var name: w.AttributeName = "id"; name.text = visitor'

test "$failures" -eq 0
