// Escapes each text and each attribute's value. The only other outside text in the output is a data
// block's JSON, which the writer escapes with std's `json_for_script`.

part proofs/escape

const esc: u8 = 0x1b

internal spec fn escaped(text: [u8]) -> [u8] {
  if not text.has(0) and not text.has(esc) { return text.html_escaped() }
  text.replace("\0", "\u{fffd}").html_escaped().replace("\u{1b}", "&#27;")
}

// What a browser reads from a text or a quoted value, or none if it could be markup. std's decoder
// reads each byte or reference, but only knows the six references that std writes.
spec fn decoded(html: [u8]) -> List<u8>? {
  decreases html.size

  if html.size == 0 { return some([]) }
  width = if html[0] == '&' { html.find_or_end(';') + 1 } else { 1 }
  if width > html.size { return none }

  first = try (html[..width].html_decoded() else numbered_character(html[..width]))
  rest = try decoded(html[width..])
  first + rest
}

// A reference from &#10; to &#99; is read as the character that has that number.
spec fn numbered_character(reference: [u8]) -> List<u8>? {
  ['&', '#', tens, units, ';'] = reference else return none
  if tens is not '1'..='9' or units is not '0'..='9' { return none }
  [10 * (tens - '0') + (units - '0')]
}

// Whether the tags after these bytes are still tags, whichever encoding a browser takes a page to
// be in. Of those that a `meta` or a guess can choose, only ISO-2022-JP can read < > and " as part
// of another character, and only after an ESC.
spec fn keeps_character_set(html: [u8]) -> Bool { not html.has(esc) }

// Returns what a browser reads for a text or a value that's been written. HTML has no way to write
// a NUL, so that becomes U+FFFD. Compare values in this form wherever a browser will compare them.
internal fn replace_nuls(text: Str) -> Text { text.replace("\0", "\u{fffd}") }

// Appends text for a browser to read back, as content or as a quoted attribute value.
internal fn add_escaped(edit out: Text, text: Str) {
  spec start = (old out).size

  claim out.bytes == (old out).bytes + escaped(text.bytes)
  claim out.bytes.starts_with((old out).bytes) and has_no_markup(out.bytes[start..])
  claim keeps_character_set(out.bytes[start..])
  claim text.has(0) or decoded(out.bytes[start..]) == some(text.bytes)

  // Where there's no ESC, std's decoder is enough by itself.
  claim text.has(0) or text.has(esc) or out.bytes[start..].html_decoded() == some(text.bytes)

  proof reads_back(text.bytes)
  if not text.has(0) and not text.has(esc) { return out.add_html_escaped(text) }

  var html = ""
  html.add_html_escaped(replace_nuls(text))
  out.add(html.replace("\u{1b}", "&#27;"))
}
