// Writes an outline that has been checked.

import markup { json_for_script }
import ./escape { add_escaped, escaped }
import ./indenting { Breaks }
import ./merging { is_list, merged_list }
import ./nodes { Attribute, Element }
import ./outline { Outline }
import ./references { Rewrites }
import ./spelling {
  attributes_html, html_at, html_between, html_of, leads_with_line_feed, new_line, value_of,
  words_of, written_value,
}

// A page, with the ids, references and line breaks that were chosen for it.
internal data Plan { outline: Outline, rewrites: Rewrites, breaks: List<Breaks> }

internal fn write(plan: Plan) -> Text {
  proved require plan.outline.is_tree()

  claim result.bytes == html_of(plan)

  var out: Text = if plan.outline.whole is :page { "<!doctype html>" } else { "" }
  plan.write_children(edit out, 0)
  out
}

// allow(may-not-terminate): it follows the outline, whose depth was limited when it was made.
fn Plan.write_children(self, edit out: Text, parent: Size) {
  proved require @outline.is_tree(), parent < @outline.items.size
  spec html = html_between(self, parent + 1, @outline.items[parent].end)

  claim out.bytes == (old out).bytes + html

  end = @outline.items[parent].end
  var at = parent + 1
  while at < end {
    // What's written and what's left make up the whole.
    invariant out.bytes + html_between(self, at, end) == (old out).bytes + html

    if @breaks[at].before_start { @break_line(edit out, at) }
    match @outline.items[at].content {
      :top => {}
      :text(text) => add_escaped(edit out, text)
      :element(element) => @write_element(edit out, at, element)
    }

    at = @outline.items[at].end
  }
}

fn Plan.write_element(self, edit out: Text, at: Size, element: Element) {
  proved require @outline.is_tree(), at < @outline.items.size
  proved require @outline.items[at].content is :element(own) and identical(own, element)

  claim out.bytes == (old out).bytes + html_at(self, at)

  out.add("<{element.tag.name}")
  @write_attributes(edit out, at, element)
  out.push('>')
  if element.tag.holds is :void { return }

  // A browser drops a line feed that comes straight after these tags, so it's given a spare.
  if element.tag is :pre | :textarea and @starts_with_line_feed(at) { out.push('\n') }
  match element.source {
    none => {}
    some(:code(code)) => out.add(code.text)
    some(:json(json)) => out.add(json_for_script(json))
  }

  @write_children(edit out, at)
  if @breaks[at].before_end { @break_line(edit out, at) }
  out.add("</{element.tag.name}>")
}

// Starts a line for one of the tags of the item at `at`.
fn Plan.break_line(self, edit out: Text, at: Size) {
  proved require at < @outline.items.size

  claim out.bytes == (old out).bytes + new_line(self, at)

  out.push('\n')
  for _ in @outline.whole.depth..@outline.items[at].depth { out.add("  ") }
}

fn Plan.write_attributes(self, edit out: Text, at: Size, element: Element) {
  claim out.bytes == (old out).bytes + attributes_html(self, at, element, element.attributes.size)

  for index, attribute in element.attributes {
    name = attribute.name.text
    if not is_list(element.tag, attribute.name) {
      write_attribute(edit out, name, @rewrites.get((at, index)) else attribute.value)
    } else if is_first_of_its_name(element.attributes, index) {
      words = @gather_words(at, element, name)
      if not words.is_empty() { write_attribute(edit out, name, merged_list(words)) }
    }
  }
}

// This searches backward, so that each of many lists only looks as far as the one before it.
fn is_first_of_its_name(attributes: [Attribute], index: Size) -> Bool {
  proved require index < attributes.size

  name = attributes[index].name.text
  attributes[..index].find_last_where(earlier => earlier.name.text == name) is none
}

fn Plan.gather_words(self, at: Size, element: Element, name: Str) -> List<Str> {
  from self, element

  claim result == words_of(self, at, element, name, element.attributes.size)

  var words = List<Str>()
  for index, attribute in element.attributes {
    invariant words == words_of(self, at, element, name, index)

    if attribute.name.text != name { continue }
    value: Str = @rewrites.get((at, index)) else attribute.value
    for word in value.words() {
      invariant words + _rest.remaining() == words_of(self, at, element, name, index + 1)

      words.push(word)
    }
  }

  words
}

fn write_attribute(edit out: Text, name: Str, value: Str) {
  claim out.bytes == (old out).bytes + " " + name.bytes + "=\"" + escaped(value.bytes) + "\""

  out.add(" {name}=\"")
  add_escaped(edit out, value)
  out.push('"')
}

fn Plan.starts_with_line_feed(self, parent: Size) -> Bool {
  proved require parent < @outline.items.size

  claim result == leads_with_line_feed(self, parent)

  for at in parent + 1..@outline.items[parent].end {
    :text(text) = @outline.items[at].content else return false
    if not text.is_empty() { return text.starts_with("\n") }
  }

  false
}
