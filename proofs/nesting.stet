// Shows that each SVG element is in an `svg`, since the element that holds it is.

part of nesting

spec fn ends_in_svg(ancestors: [Tag]) -> Bool {
  match ancestors {
    [.., host, :a] | [.., host] => host is :svg or needs_svg(host)
    [] => false
  }
}

// Whether the item at `at`, if only SVG has it, is in an SVG element or in a link that's in one.
spec fn has_svg_host(outline: Outline, at: Size) -> Bool {
  opaque

  require outline.is_tree(), at < outline.items.size

  if outline.tag(at) is not some(tag) or not needs_svg(tag) { return true }
  parent = outline.items[at].parent
  host = if outline.has_tag(parent, :a) { outline.items[parent].parent } else { parent }
  outline.tag(host) is some(outer) and (outer is :svg or needs_svg(outer))
}

proof fn hosts_lead_to_svg(outline: Outline, count: Size) {
  require outline.is_tree(), count <= outline.items.size
  require every at in 0..count { has_svg_host(outline, at) }
  decreases count

  claim every at in 0..count { not is_stray_svg(outline, at) }

  if count == 0 { return }
  hosts_lead_to_svg(outline, count - 1)
}
