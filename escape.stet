// The one way in which outside text gets into the output.

internal spec fn escaped(text: [u8]) -> [u8] {
  (if text.has(0) { text.replace("\0", "\u{fffd}") } else { text }).html_escaped()
}

// Appends text for a browser to read back unchanged, as content or as a quoted attribute value.
// HTML has no way to write a NUL, so that becomes U+FFFD.
internal fn add_escaped(edit out: Text, text: Str) {
  spec start = (old out).size

  claim out.bytes == (old out).bytes + escaped(text.bytes)
  claim out.bytes.starts_with((old out).bytes) and has_no_markup(out.bytes[start..])
  claim text.has(0) or out.bytes[start..].html_decoded() == some(text.bytes)

  if text.has(0) {
    out.add_html_escaped(text.replace("\0", "\u{fffd}"))
  } else {
    out.add_html_escaped(text)
  }
}
