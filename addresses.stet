// Reads just enough of a URL to tell whether following it could run a script.

const safe_schemes: List<Text> = ["http", "https", "mailto", "tel", "sms"]
const scheme_bytes = ascii_set_where(c => c.is_letter() or c.is_digit() or c is '+' | '-' | '.')
const controls_and_space = ascii_set_where(c => c <= ' ')

// Returns an address without the characters that a browser ignores in it.
internal fn as_read(address: Str) -> Text {
  address.trim_chars(controls_and_space).replace("\t", "").replace("\n", "").replace("\r", "")
}

// Returns the scheme in lower case, or none for a relative address.
fn scheme_of(read_address: Str) -> Text? {
  end = read_address.skip(0, scheme_bytes)
  if read_address.get(end) != ':' or not read_address[0].is_letter() { return none }
  read_address[..end].lower_ascii()
}

internal fn has_safe_scheme(address: Str) -> Bool {
  scheme = scheme_of(as_read(address)) else return true
  safe_schemes.has(scheme)
}

// A browser runs no script in a picture that's shown by `img`, even if it's an SVG.
internal fn is_inline_image(address: Str) -> Bool {
  address.first_bytes(11).equals_no_case_ascii("data:image/")
}

// Whether an address names neither a scheme nor a host. A browser reads \ as /.
internal fn stays_on_site(address: Str) -> Bool {
  read_address = as_read(address)
  scheme_of(read_address) is none and read_address.bytes is not ['/' | '\\', '/' | '\\', ..]
}
