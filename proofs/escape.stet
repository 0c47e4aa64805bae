// Shows that escaped text decodes to what was given, a byte at a time.

part of escape

internal proof fn escaping_is_one_to_one(first: [u8], second: [u8]) {
  require not first.has(0), not second.has(0)

  claim first == second or escaped(first) != escaped(second)

  // Each decodes to itself.
  reads_back(first)
  reads_back(second)
}

proof fn reads_back(text: [u8]) {
  decreases text.size

  claim text.has(0) or decoded(escaped(text)) == some(text)

  if text.size == 0 or text.has(0) { return }
  reads_back(text[1..])
  escapes_in_pieces([text[0]], text[1..])
  byte_reads_back(text[0], escaped(text[1..]))
}

proof fn byte_reads_back(byte: u8, rest: [u8]) {
  require byte != 0

  claim if decoded(rest) is some(read) { decoded(escaped([byte]) + rest) == some([byte] + read) }
}

proof fn escapes_in_pieces(first: [u8], second: [u8]) {
  require not first.has(0), not second.has(0)

  claim escaped(first + second) == escaped(first) + escaped(second)

  std_escapes_in_pieces(first, second)
  std_escapes_in_pieces(second, [])
  std_escapes_in_pieces(first + second, [])
  replaces_in_pieces(first.html_escaped(), second.html_escaped(), escaped([esc]))
  prove first.replace("\0", "\u{fffd}") == first
  prove second.replace("\0", "\u{fffd}") == second
  prove (first + second).replace("\0", "\u{fffd}") == first + second
}

proof fn std_escapes_in_pieces(first: [u8], second: [u8]) {
  decreases first.size

  claim (first + second).html_escaped() == first.html_escaped() + second.html_escaped()
  claim first.has(esc) or not first.html_escaped().has(esc)

  if first.size == 0 { return }
  std_escapes_in_pieces(first[1..], second)
}

proof fn replaces_in_pieces(first: [u8], second: [u8], by: [u8]) {
  decreases first.size

  claim (first + second).replace([esc], by) == first.replace([esc], by) + second.replace([esc], by)

  if first.size == 0 { return }

  // Both sides begin with the same byte.
  replaces_first_byte(first, by)
  replaces_first_byte(first + second, by)
  replaces_in_pieces(first[1..], second, by)
}

proof fn replaces_first_byte(text: [u8], by: [u8]) {
  require text.size > 0

  claim text.replace([esc], by)
    == (if text[0] == esc { by } else { [text[0]] }) + text[1..].replace([esc], by)
}
