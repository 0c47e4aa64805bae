// Reads the value of a `fill`, a `stroke`, a `clip-path` or a `mask`, which may begin with
// `url(#name)`. This package calls all four a *paint*.

// `rest` is what follows the closing bracket, such as a fallback colour.
internal data PaintReference { name: Str, rest: Str }

internal fn reference_in(paint: Str) -> PaintReference? {
  (function, opened) = paint.cut('(')
  if not function.equals_no_case_ascii("url") { return none }
  (address, rest) = try cut_argument((try opened).trim_start())
  PaintReference { name: try address.trim().strip_prefix("#"), rest }
}

// Returns what's before the closing bracket, without its quotes, and what's after it.
fn cut_argument(opened: Str) -> (Str, Str)? {
  if opened.bytes is not ['"' | '\'', ..] {
    (bare, rest) = opened.cut(')')
    return (bare, try rest)
  }

  (quoted, after) = opened[1..].cut_text(opened[..1])
  (quoted, try (try after).trim_start().strip_prefix(")"))
}

// Whether a browser could find an address in a paint, besides the reference that it begins with.
// A backslash could spell `url` in another way.
internal fn has_stray_url(paint: Str) -> Bool {
  rest = reference_in(paint)?.rest else paint
  paint.has('\\') or rest.lower_ascii().contains("url(")
}
