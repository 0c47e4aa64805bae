// Follows a parser through a JSON text and its escaped form together. There's a lemma for each rule
// of the grammar, which says that the rule stops at the same place in both.

part of json_reading

internal proof fn escaping_keeps_value(json: [u8]) {
  require is_valid(json)

  claim carries_value(escape_for_script_spec(json), json)

  start = skip_space(json, 0)
  pass_space(json, 0)
  pass_value(json, start)
  pass_space(json, value_end(json, start))

  // Nothing is left of either text, so they agree from here on, and so from the start.
  rest_is_escaped(json, json.size)
  prove agree_from(json, json.size)
}

spec fn written(json: [u8]) -> [u8] { escape_for_script_spec(json) }

spec fn is_escaped(byte: Int) -> Bool { byte == '<' or byte == '>' or byte == '&' }

// Where the byte at `at` is written.
spec fn moved(json: [u8], at: Int) -> Int {
  decreases at

  claim result >= at

  if at <= 0 { return at }
  moved(json, at - 1) + if is_escaped(byte_at(json, at - 1)) { 6 } else { 1 }
}

spec fn has_no_control(html: [u8], start: Int, end: Int) -> Bool {
  every at in start..end { byte_at(html, at) != 0x1b and byte_at(html, at) != 0 }
}

spec fn agree_from(json: [u8], at: Int) -> Bool {
  opaque

  tokens_from(written(json), moved(json, at)) == tokens_from(json, at)
    and has_no_control(written(json), moved(json, at), written(json).size)
}

// If the two texts agree from `end` on, then they do from `start`.
spec fn agree_between(json: [u8], start: Int, end: Int) -> Bool {
  agree_from(json, start) or not agree_from(json, end)
}

proof fn rest_is_escaped(json: [u8], at: Int) {
  require 0 <= at <= json.size
  decreases at

  claim moved(json, at) <= written(json).size
    and written(json)[moved(json, at)..] == written(json[at..])

  if at == 0 { return }
  rest_is_escaped(json, at - 1)
}

// Says what a parser finds in the escaped text, in place of the byte at `at`.
proof fn look_at(json: [u8], at: Int) {
  require 0 <= at <= json.size

  spec byte = byte_at(json, at)
  spec to = moved(json, at)

  claim moved(json, at + 1) == to + if is_escaped(byte) { 6 } else { 1 }
  claim byte_at(written(json), to) == if is_escaped(byte) { '\\' } else { byte }
  claim if is_escaped(byte) {
    byte_at(written(json), to + 1) == 'u' and hex4_value(written(json), to + 2) == byte
  }

  rest_is_escaped(json, at)
}

proof fn pass_byte(json: [u8], at: Int) {
  require byte_at(json, at) > 0, json[at] is not '"' | '<' | '>' | '&' | 0x1b

  claim moved(json, at + 1) == moved(json, at) + 1
  claim byte_at(written(json), moved(json, at)) == json[at]
  claim agree_between(json, at, at + 1)

  look_at(json, at)
}

proof fn pass_space(json: [u8], at: Int) {
  require 0 <= at <= json.size
  decreases json.size - at

  claim skip_space(written(json), moved(json, at)) == moved(json, skip_space(json, at))
  claim agree_between(json, at, skip_space(json, at))

  look_at(json, at)
  if skip_space(json, at) == at { return }
  pass_space(json, at + 1)
}

proof fn pass_digits(json: [u8], at: Int) {
  require 0 <= at <= json.size
  decreases json.size - at

  spec end = skip_digits(json, at)

  claim skip_digits(written(json), moved(json, at)) == moved(json, end)
  claim moved(json, end) - moved(json, at) == end - at and agree_between(json, at, end)

  look_at(json, at)
  if end == at { return }
  pass_digits(json, at + 1)
}

proof fn pass_number(json: [u8], at: Int) {
  require number_end(json, at) >= 0

  claim number_end(written(json), moved(json, at)) == moved(json, number_end(json, at))
  claim agree_between(json, at, number_end(json, at))

  whole = if json[at] == '-' { at + 1 } else { at }
  if whole > at { pass_byte(json, at) }
  look_at(json, whole)
  pass_digits(json, whole)

  point = skip_digits(json, whole)
  look_at(json, point)
  if byte_at(json, point) == '.' {
    pass_byte(json, point)
    pass_digits(json, point + 1)
  }

  letter = if byte_at(json, point) == '.' { skip_digits(json, point + 1) } else { point }
  look_at(json, letter)
  if byte_at(json, letter) != 'e' and byte_at(json, letter) != 'E' { return }
  pass_byte(json, letter)
  if byte_at(json, letter + 1) == '+' or byte_at(json, letter + 1) == '-' {
    pass_byte(json, letter + 1)
    pass_digits(json, letter + 2)
  } else {
    pass_digits(json, letter + 1)
  }
}

// This holds whether or not there are four hex digits here.
proof fn pass_hex(json: [u8], at: Int) {
  require 0 <= at <= json.size

  claim hex4_value(written(json), moved(json, at)) == hex4_value(json, at)
  claim hex4_value(json, at) < 0 or moved(json, at + 4) == moved(json, at) + 4

  look_at(json, at)
  if at + 1 <= json.size { look_at(json, at + 1) }
  if at + 2 <= json.size { look_at(json, at + 2) }
  if at + 3 <= json.size { look_at(json, at + 3) }
}

proof fn pass_escape(json: [u8], at: Int) {
  require byte_at(json, at) == '\\', escape_value(json, at) >= 0

  claim escape_value(written(json), moved(json, at)) == escape_value(json, at)
  claim char_width(written(json), moved(json, at)) == char_width(json, at)
  claim moved(json, at + char_width(json, at)) == moved(json, at) + char_width(json, at)

  look_at(json, at)
  look_at(json, at + 1)
  if byte_at(json, at + 1) != 'u' { return }
  pass_hex(json, at + 2)

  // What follows is the second half of a surrogate pair in both texts, or in neither.
  look_at(json, at + 6)
  if byte_at(json, at + 6) != '\\' { return }
  look_at(json, at + 7)
  if byte_at(json, at + 7) == 'u' { pass_hex(json, at + 8) }
}

proof fn character_has_no_control(html: [u8], at: Int) {
  require string_continues(html, at)

  claim has_no_control(html, at, at + char_width(html, at))
}

spec fn character_at(json: [u8], at: Int) -> [u8] {
  require string_continues(json, at)

  if json[at] == '\\' { utf8_of(escape_value(json, at)) } else { [json[at]] }
}

proof fn pass_character(json: [u8], at: Int) {
  require string_continues(json, at)

  spec to = moved(json, at)

  claim string_continues(written(json), to)
    and character_at(written(json), to) == character_at(json, at)
  claim moved(json, at + char_width(json, at)) == to + char_width(written(json), to)

  look_at(json, at)
  if json[at] == '\\' { pass_escape(json, at) }
}

proof fn pass_characters(json: [u8], at: Int) {
  require string_end(json, at) >= 0
  decreases json.size - at

  spec end = moved(json, string_end(json, at))

  claim string_end(written(json), moved(json, at)) == end
  claim string_rest(written(json), moved(json, at)) == string_rest(json, at)
  claim has_no_control(written(json), moved(json, at), end)

  if string_continues(json, at) {
    pass_character(json, at)
    character_has_no_control(written(json), moved(json, at))
    pass_characters(json, at + char_width(json, at))
  } else {
    look_at(json, at)
  }
}

proof fn pass_string(json: [u8], at: Int) {
  require byte_at(json, at) == '"', string_end(json, at + 1) >= 0

  claim string_end(written(json), moved(json, at) + 1) == moved(json, string_end(json, at + 1))
  claim agree_between(json, at, string_end(json, at + 1))

  look_at(json, at)
  pass_characters(json, at + 1)
}

proof fn pass_word(json: [u8], at: Int) {
  require has_word_at(json, at, "null")
    or has_word_at(json, at, "true")
    or has_word_at(json, at, "false")

  claim value_end(written(json), moved(json, at)) == moved(json, value_end(json, at))
  claim agree_between(json, at, value_end(json, at))

  pass_byte(json, at)
  pass_byte(json, at + 1)
  pass_byte(json, at + 2)
  pass_byte(json, at + 3)
  if json[at] == 'f' { pass_byte(json, at + 4) }
}

proof fn pass_value(json: [u8], at: Int) {
  require value_end(json, at) >= 0
  decreases 3 * (json.size - at)

  claim value_end(written(json), moved(json, at)) == moved(json, value_end(json, at))
  claim agree_between(json, at, value_end(json, at))

  look_at(json, at)
  if opens_container(json, at) {
    first = skip_space(json, at + 1)
    pass_byte(json, at)
    pass_space(json, at + 1)
    look_at(json, first)

    // In ASCII, a closing bracket comes two after its opening one.
    if byte_at(json, first) != json[at] + 2 { pass_items(json, first, json[at] + 2) }
  } else if json[at] == '"' {
    pass_string(json, at)
  } else if json[at] is 'n' | 't' | 'f' {
    pass_word(json, at)
  } else {
    pass_number(json, at)
  }
}

proof fn pass_name(json: [u8], at: Int) {
  require member_value_start(json, at, '}') >= 0

  spec end = member_value_start(json, at, '}')

  claim member_value_start(written(json), moved(json, at), '}') == moved(json, end)
  claim agree_between(json, at, end)

  colon = skip_space(json, string_end(json, at + 1))
  look_at(json, at)
  pass_string(json, at)
  pass_space(json, string_end(json, at + 1))
  pass_byte(json, colon)
  pass_space(json, colon + 1)
}

proof fn pass_items(json: [u8], at: Int, close: Int) {
  require close == ']' or close == '}', container_end(json, at, close) >= 0
  decreases 3 * (json.size - at) + 1

  spec end = container_end(json, at, close)

  claim container_end(written(json), moved(json, at), close) == moved(json, end)
  claim agree_between(json, at, end)

  value = member_value_start(json, at, close)
  if close == '}' { pass_name(json, at) }
  pass_value(json, value)
  pass_after_item(json, value_end(json, value), close)
}

proof fn pass_after_item(json: [u8], at: Int, close: Int) {
  require close == ']' or close == '}', container_end_after_item(json, at, close) >= 0
  decreases 3 * (json.size - at) + 2

  spec end = container_end_after_item(json, at, close)

  claim container_end_after_item(written(json), moved(json, at), close) == moved(json, end)
  claim agree_between(json, at, end)

  next = skip_space(json, at)
  pass_space(json, at)
  pass_byte(json, next)
  if json[next] == close { return }
  pass_space(json, next + 1)
  pass_items(json, skip_space(json, next + 1), close)
}
