// Checks the spelling against std's model of how a browser reads HTML, which shares nothing with
// this package. Nothing here runs.

import markup {
  ends_in_tag, ends_in_text, is_raw_text_tag, is_simple_html, quoted_attributes, tag_names,
}
import ./escape { escaped }
import ./nodes { Element }
import ./spelling {
  attributes_html, html_at, html_between, html_of, leads_with_line_feed, new_line, written_value,
}
import ./tags { Tag }
import ./writer { Plan }

part proofs/reading

// Whatever the texts and values are, a browser finds just the plan's tags and attributes, and no
// comment or other markup.
internal spec fn is_read_as_planned(plan: Plan) -> Bool {
  html = html_of(plan)
  size = plan.outline.items.size
  is_simple_html(html)
    and ends_in_text(html)
    and tag_names(html) == tags_between(plan, 1, size)
    and quoted_attributes(html) == attributes_between(plan, 1, size)
}

// std's lemmas don't cover a doctype, an element such as `script` or `textarea` whose contents are
// read in another way, or a name that has a capital or _ . or : in it.
internal spec fn is_within_model(plan: Plan) -> Bool {
  plan.outline.whole is :part and every item in plan.outline.items {
    if item.content is :element(element) { is_ordinary(element) }
  }
}

spec fn is_ordinary(element: Element) -> Bool {
  not is_raw_text_tag(element.tag.name.bytes)
    and element.tag is not :clipPath | :linearGradient | :radialGradient
    and element.source is none
    and every attribute in element.attributes {
      every c in attribute.name.text.bytes { c is not 'A'..='Z' | '_' | '.' | ':' }
    }
}

// The names in the start tags and end tags of the siblings from `start` up to `end`.
spec fn tags_between(plan: Plan, start: Int, end: Int) -> [List<u8>] {
  decreases end - start

  if not 0 <= start < end <= plan.outline.items.size { return [] }
  next = plan.outline.items[start].end
  if not start < next <= end { return [] }

  rest = tags_between(plan, next, end)
  :element(element) = plan.outline.items[start].content else return rest
  name = element.tag.name.bytes
  if element.tag.holds is :void { return [name] + rest }
  [name] + tags_between(plan, start + 1, next) + [name] + rest
}

// Their attributes, each as a name and an escaped value.
spec fn attributes_between(plan: Plan, start: Int, end: Int) -> [(List<u8>, List<u8>)] {
  decreases end - start

  if not 0 <= start < end <= plan.outline.items.size { return [] }
  next = plan.outline.items[start].end
  if not start < next <= end { return [] }

  rest = attributes_between(plan, next, end)
  :element(element) = plan.outline.items[start].content else return rest
  own = first_attributes(plan, start, element, element.attributes.size)
  if element.tag.holds is :void { return own + rest }
  own + attributes_between(plan, start + 1, next) + rest
}

spec fn first_attributes(
  plan: Plan,
  at: Size,
  element: Element,
  count: Size,
) -> [(List<u8>, List<u8>)] {
  if not 0 < count <= element.attributes.size { return [] }

  before = first_attributes(plan, at, element, count - 1)
  value = written_value(plan, at, element, count - 1) else return before
  before + [(element.attributes[count - 1].name.text.bytes, escaped(value))]
}
