// The one way in which outside text gets into the output.

internal spec fn escaped(text: [u8]) -> [u8] {
  (if text.has(0) { text.replace("\0", "\u{fffd}") } else { text }).html_escaped()
}

// Whether the tags after these bytes are still tags, whichever encoding a browser takes a page to be
// in. Of those that a `meta` or a guess can choose, only ISO-2022-JP can read < > and " as part of
// another character, and only after an ESC.
spec fn keeps_character_set(html: [u8]) -> Bool { not html.has(0x1b) }

// Appends text for a browser to read back unchanged, as content or as a quoted attribute value.
// HTML has no way to write a NUL, so that becomes U+FFFD.
internal fn add_escaped(edit out: Text, text: Str) {
  spec start = (old out).size

  claim out.bytes == (old out).bytes + escaped(text.bytes)
  claim out.bytes.starts_with((old out).bytes) and has_no_markup(out.bytes[start..])
  claim text.has(0) or out.bytes[start..].html_decoded() == some(text.bytes)
  claim keeps_character_set(out.bytes[start..])

  if text.has(0) {
    out.add_html_escaped(text.replace("\0", "\u{fffd}"))
  } else {
    out.add_html_escaped(text)
  }
}
