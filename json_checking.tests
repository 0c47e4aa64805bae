import random

// A piece of a JSON string, and the UTF-16 that a browser reads it as.
table Piece       | spelled: Str | units: List<Int> {
  high            | `\ud83d`     | [0xd83d]
  capital_high    | `\uD83D`     | [0xd83d]
  other_high      | `\ud800`     | [0xd800]
  low             | `\ude00`     | [0xde00]
  pair            | "😀"         | [0xd83d, 0xde00]
  replacement     | "\u{fffd}"   | [0xfffd]
  backslash       | `\\`         | [0x5c]
  coded_backslash | `\u005c`     | [0x5c]
  quote           | `\"`         | [0x22]
  coded_quote     | `\u0022`     | [0x22]
  bare_high       | "ud83d"      | [0x75, 0x64, 0x38, 0x33, 0x64]
  colon           | ":"          | [0x3a]
  open            | `{`          | [0x7b]
  close           | `}`          | [0x7d]
}

// A random JSON text, and whether a browser would find a repeated name in it.
type Sample { rng: random.Rng, text: Text = "", repeats_name: Bool = false }

fn Sample.add_string(edit self) -> List<Int> {
  var units = List<Int>()
  @text.push('"')
  for _ in 0..1 + @rng.below(2) {
    piece = Piece.all[@rng.below(Piece.all.size)]
    @text.add(piece.spelled)
    units.extend(piece.units)
  }

  @text.add(if @rng.below(4) == 0 { "\" " } else { "\"" })
  units
}

fn Sample.add_value(edit self, levels: Int) {
  if levels == 0 or @rng.below(4) == 0 {
    _ = @add_string()
    return
  }

  is_object = @rng.below(4) > 0
  var names = List<List<Int>>()
  @text.push(if is_object { '{' } else { '[' })
  for at in 0..@rng.below(5) {
    if at > 0 { @text.push(',') }
    if is_object {
      name = @add_string()
      if names.has(name) { @repeats_name = true }
      names.push(name)
      @text.push(':')
    }

    @add_value(levels - 1)
  }

  @text.push(if is_object { '}' } else { ']' })
}

test "a name is repeated just if a browser finds it so, even in a text that's at the size limit" {
  var repeating = 0, excused = 0
  for seed in 0..5_000 {
    var sample = Sample { rng: random.new(u64(seed)) }
    sample.add_value(3)
    fault: Text? = if sample.repeats_name { "has a duplicate key in an object" } else { none }
    expect (sample.text, fault_in(sample.text)) == (sample.text, fault)
    expect (sample.text, fault_in(sample.text, sample.text.size)) == (sample.text, fault)
    if sample.repeats_name {
      repeating += 1
    } else if json.find_error(sample.text, false) is not none {
      excused += 1
    }
  }

  // Many samples have a repeat, and many have names that only std takes for one.
  expect repeating >= 200 and excused >= 200
}
