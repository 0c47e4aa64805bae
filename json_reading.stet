// Checks a data block's spelling against std's grammar of JSON. Nothing here runs.

import json/grammar {
  byte_at, char_width, container_end, container_end_after_item, escape_value, has_word_at,
  hex4_value, is_valid, member_value_start, number_end, opens_container, skip_digits, skip_space,
  string_continues, string_end, string_rest, value_end,
}
import markup { escape_for_script_spec }

part proofs/json_reading

// Whether whatever reads `written` from a page gets the value that was `given`. Only a < could end
// a data block or hide its end, and only an ESC could change the character set. A browser replaces
// a NUL.
internal spec fn carries_value(written: [u8], given: [u8]) -> Bool {
  (every c in written { c is not '<' | 0x1b | 0 })
    and is_valid(written)
    and tokens_from(written, 0) == tokens_from(given, 0)
}

// A string's escapes are decoded. Any other byte is a token of its own, so two texts with the same
// tokens have the same spacing, members and spelling of numbers.
spec type Token = string(List<u8>) | byte(u8)

spec fn tokens_from(json: [u8], at: Int) -> [Token] {
  decreases json.size - at

  if not 0 <= at < json.size { return [] }
  end = string_end(json, at + 1)
  if json[at] != '"' or end < 0 { return [Token.byte(json[at])] + tokens_from(json, at + 1) }
  [Token.string(string_rest(json, at + 1))] + tokens_from(json, end)
}
