// A browser reads an address that begins with # against the page's `base`, if that has an `href`.
// This refuses such an address, since it may no longer lead to the page that it's on.

import ./addresses { as_read }
import ./nodes { Element }
import ./outline { Outline }
import ./problems { Problem }

// If a `base` has an `href`, no other element has an address that begins with #.
internal spec fn stays_on_page(outline: Outline, at: Size) -> Bool {
  opaque

  require at < outline.items.size

  :element(element) = outline.items[at].content else return true
  if element.tag is :base or not has_base_address(outline) { return true }
  every attribute in element.attributes {
    attribute.name.role is not :address or not as_read(attribute.value).starts_with("#")
  }
}

spec fn has_base_address(outline: Outline) -> Bool {
  any item in outline.items {
    item.content is :element(element)
      and element.tag is :base
      and any attribute in element.attributes { attribute.name.text == "href" }
  }
}

internal fn base_has_href(outline: Outline) -> Bool {
  claim result == has_base_address(outline)

  outline.items.any(
    item => item.content is :element(element) and element.tag is :base and element.has("href")
  )
}

// The page's own address isn't known, so a `base` with any `href` is taken to name another page.
internal fn check_under_base(outline: Outline, at: Size, element: Element) fails Problem {
  proved require at < outline.items.size
  proved require outline.items[at].content is :element(own) and identical(own, element)

  claim if succeeds { stays_on_page(outline, at) }

  for attribute in element.attributes {
    if attribute.name.role is :address and as_read(attribute.value).starts_with("#") {
      fail outline.problem(at, :leaves_page(attribute.name.text))
    }
  }
}
