// Follows a browser through the HTML, a piece at a time.

part of reading

internal proof fn reads_as_planned(plan: Plan) {
  claim if is_within_model(plan) { is_read_as_planned(plan) }

  if is_within_model(plan) { read_siblings(plan, [], 1, plan.outline.items.size) }
}

// Whether reading on from `before` to `after` finds just these tags and attributes.
spec fn finds(
  before: [u8],
  after: [u8],
  tags: [List<u8>],
  attributes: [(List<u8>, List<u8>)],
) -> Bool {
  tag_names(after) == tag_names(before) + tags
    and quoted_attributes(after) == quoted_attributes(before) + attributes
    and (is_simple_html(after) or not is_simple_html(before))
}

proof fn read_siblings(plan: Plan, before: [u8], start: Int, end: Int) {
  require is_within_model(plan), ends_in_text(before)
  decreases (end - start, 1)

  spec after = before + html_between(plan, start, end)

  claim ends_in_text(after)
  claim finds(before, after, tags_between(plan, start, end), attributes_between(plan, start, end))

  if not 0 <= start < end <= plan.outline.items.size { return }
  next = plan.outline.items[start].end
  if not start < next <= end { return }

  line: [u8] = if plan.breaks.get(start)?.before_start == true { new_line(plan, start) } else { [] }
  markup.after_text(before, line)
  read_item(plan, before + line, start)
  read_siblings(plan, before + line + html_at(plan, start), next, end)
}

proof fn read_item(plan: Plan, before: [u8], at: Int) {
  require is_within_model(plan), ends_in_text(before)
  require 0 <= at < plan.outline.items.size,
    at < plan.outline.items[at].end <= plan.outline.items.size
  decreases (plan.outline.items[at].end - at, 0)

  spec end = plan.outline.items[at].end
  spec after = before + html_at(plan, at)

  claim ends_in_text(after)
  claim finds(before, after, tags_between(plan, at, end), attributes_between(plan, at, end))

  if plan.outline.items[at].content is :text(text) {
    escaping_leaves_no_markup(text.bytes)
    markup.after_text(before, escaped(text.bytes))
  }

  if plan.outline.items[at].content is :element(element) {
    name = element.tag.name.bytes
    tag_name_is_plain(element.tag)
    markup.after_tag_name(before, name)
    read_attributes(plan, before + "<" + name, at, element, element.attributes.size)
    in_tag = before + "<" + name + attributes_html(plan, at, element, element.attributes.size)
    markup.after_closing_bracket(in_tag, name)
    if element.tag.holds is :void { return }

    spare: [u8] = if element.tag is :pre | :textarea and leads_with_line_feed(plan, at) {
      "\n"
    } else {
      ""
    }

    markup.after_text(in_tag + ">", spare)
    read_siblings(plan, in_tag + ">" + spare, at + 1, end)
    filled = in_tag + ">" + spare + html_between(plan, at + 1, end)
    line: [u8] = if plan.breaks.get(at)?.before_end == true { new_line(plan, at) } else { [] }
    markup.after_text(filled, line)
    markup.after_end_tag(filled + line, name)
    prove after == filled + line + "</" + name + ">"
  }
}

proof fn read_attributes(plan: Plan, before: [u8], at: Size, element: Element, count: Size) {
  require is_ordinary(element), count <= element.attributes.size
  require ends_in_tag(before, element.tag.name.bytes)
  decreases count

  spec after = before + attributes_html(plan, at, element, count)

  claim ends_in_tag(after, element.tag.name.bytes)
  claim finds(before, after, [], first_attributes(plan, at, element, count))

  if count == 0 { return }
  read_attributes(plan, before, at, element, count - 1)
  if written_value(plan, at, element, count - 1) is some(value) {
    escaping_leaves_no_markup(value)
    markup.after_attribute(
      before + attributes_html(plan, at, element, count - 1),
      element.tag.name.bytes,
      element.attributes[count - 1].name.text.bytes,
      escaped(value),
    )
  }
}

proof fn escaping_leaves_no_markup(text: [u8]) {
  claim not escaped(text).has('<') and not escaped(text).has('"')

  html_reads_back(text.replace("\0", "\u{fffd}"))
}

proof fn tag_name_is_plain(tag: Tag) {
  require tag is not :clipPath | :linearGradient | :radialGradient

  spec name = tag.name.bytes

  claim name.size > 0 and name[0] is 'a'..='z' and every c in name { c is 'a'..='z' | '0'..='9' }
}
