// The one way in which outside text gets into the output.

const esc: u8 = 0x1b

internal spec fn escaped(text: [u8]) -> [u8] {
  if not text.has(0) and not text.has(esc) { return text.html_escaped() }
  text.replace("\0", "\u{fffd}").html_escaped().replace("\u{1b}", "&#27;")
}

// Whether the tags after these bytes are still tags, whichever encoding a browser takes a page to
// be in. Of those that a `meta` or a guess can choose, only ISO-2022-JP can read < > and " as part
// of another character, and only after an ESC.
spec fn keeps_character_set(html: [u8]) -> Bool { not html.has(esc) }

// Appends text for a browser to read back unchanged, as content or as a quoted attribute value.
// HTML has no way to write a NUL, so that becomes U+FFFD.
internal fn add_escaped(edit out: Text, text: Str) {
  spec start = (old out).size

  claim out.bytes == (old out).bytes + escaped(text.bytes)
  claim out.bytes.starts_with((old out).bytes) and has_no_markup(out.bytes[start..])
  claim keeps_character_set(out.bytes[start..])

  // std's decoder doesn't know the reference for an ESC, so that one is only tested.
  claim text.has(0) or text.has(esc) or out.bytes[start..].html_decoded() == some(text.bytes)

  if not text.has(0) and not text.has(esc) { return out.add_html_escaped(text) }

  var html = ""
  html.add_html_escaped(text.replace("\0", "\u{fffd}"))
  out.add(html.replace("\u{1b}", "&#27;"))
}
