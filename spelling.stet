// Says, for claims, exactly which bytes a plan is written as. Nothing here runs. The writer is
// proved to agree with it. All that a caller gave as a text or a value goes through `escaped`.

import markup { escape_for_script_spec }
import ./escape { escaped }
import ./merging { first_uses, is_list, without_nuls }
import ./nodes { Element }
import ./writer { Plan }

internal spec fn html_of(plan: Plan) -> [u8] {
  doctype: [u8] = if plan.outline.whole is :page { "<!doctype html>" } else { "" }
  doctype + html_between(plan, 1, plan.outline.items.size)
}

// The HTML of the siblings from `start` up to `end`, with their descendants.
internal spec fn html_between(plan: Plan, start: Int, end: Int) -> [u8] {
  decreases (end - start, 1)

  if not 0 <= start < end <= plan.outline.items.size { return [] }
  next = plan.outline.items[start].end
  if not start < next <= end { return [] }

  line = if plan.breaks.get(start)?.before_start == true { new_line(plan, start) } else { [] }
  line + html_at(plan, start) + html_between(plan, next, end)
}

internal spec fn html_at(plan: Plan, at: Int) -> [u8] {
  require 0 <= at < plan.outline.items.size, at < plan.outline.items[at].end
  decreases (plan.outline.items[at].end - at, 0)

  match plan.outline.items[at].content {
    :top => []
    :text(text) => escaped(text.bytes)
    :element(element) => {
      start_tag = "<"
        + element.tag.name.bytes
        + attributes_html(plan, at, element, element.attributes.size)
        + ">"
      if element.tag.holds is :void { return start_tag }

      spare: [u8] = if element.tag is :pre | :textarea and leads_with_line_feed(plan, at) {
        "\n"
      } else {
        ""
      }

      children = html_between(plan, at + 1, plan.outline.items[at].end)
      line = if plan.breaks.get(at)?.before_end == true { new_line(plan, at) } else { [] }
      start_tag
        + spare
        + source_html(element)
        + children
        + line
        + "</"
        + element.tag.name.bytes
        + ">"
    }
  }
}

internal spec fn source_html(element: Element) -> [u8] {
  match element.source {
    none => []
    some(:code(code)) => code.text.bytes
    some(:json(json)) => escape_for_script_spec(json.bytes)
  }
}

internal spec fn new_line(plan: Plan, at: Int) -> [u8] {
  require 0 <= at < plan.outline.items.size

  "\n" + repeated_byte(' ', 2 * max(plan.outline.items[at].depth - plan.outline.whole.depth, 0))
}

// Whether the first thing in an element, after any empty texts, is a line feed.
internal spec fn leads_with_line_feed(plan: Plan, parent: Int) -> Bool {
  require 0 <= parent < plan.outline.items.size

  items = plan.outline.items
  any at in parent + 1..min(items[parent].end, items.size) {
    items[at].content is :text(first)
      and first.starts_with("\n")
      and every before in parent + 1..at { items[before].content is :text(text) and text.size == 0 }
  }
}

// The HTML of the first `count` attributes of the element at `at`.
internal spec fn attributes_html(plan: Plan, at: Size, element: Element, count: Size) -> [u8] {
  if not 0 < count <= element.attributes.size { return [] }

  before = attributes_html(plan, at, element, count - 1)
  value = written_value(plan, at, element, count - 1) else return before
  before + " " + element.attributes[count - 1].name.text.bytes + "=\"" + escaped(value) + "\""
}

// What a browser reads as an attribute's value. Lists are merged into the first of their name, and
// this is none for the others, and for one that comes to nothing.
internal spec fn written_value(plan: Plan, at: Size, element: Element, index: Size) -> List<u8>? {
  require index < element.attributes.size

  name = element.attributes[index].name
  if not is_list(element.tag, name) { return value_of(plan, at, element, index) }
  if any earlier in 0..index { element.attributes[earlier].name.text == name.text } { return none }

  words = words_of(plan, at, element, name.text, element.attributes.size)
  if words.size == 0 { none } else { first_uses(without_nuls(words)).join(" ") }
}

// The words of the attributes with this name, among the first `count`.
internal spec fn words_of(
  plan: Plan,
  at: Size,
  element: Element,
  name: Str,
  count: Size,
) -> [List<u8>] {
  if not 0 < count <= element.attributes.size { return [] }

  before = words_of(plan, at, element, name, count - 1)
  if element.attributes[count - 1].name.text != name { return before }
  before + value_of(plan, at, element, count - 1).word_list()
}

internal spec fn value_of(plan: Plan, at: Size, element: Element, index: Size) -> [u8] {
  require index < element.attributes.size

  if plan.rewrites.get((at, index)) is some(value) {
    value.bytes
  } else {
    element.attributes[index].value.bytes
  }
}
