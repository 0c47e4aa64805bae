// Writes an outline that has been checked.

import ./attributes { is_list, merge }
import ./escape { add_escaped }
import ./indenting { Breaks }
import ./nodes { Element }
import ./outline { Outline }
import ./references { Rewrites }

type Writer { outline: read Outline, rewrites: read Rewrites, breaks: [Breaks], out: Text }

internal fn write(outline: Outline, rewrites: Rewrites, breaks: [Breaks]) -> Text {
  out: Text = if outline.whole is :page { "<!doctype html>" } else { "" }
  var writer = Writer { outline, rewrites, breaks, out }
  writer.write_item(0)
  writer.out
}

// allow(may-not-terminate): it follows the outline, whose depth was limited when it was made.
fn Writer.write_item(edit self, at: Size) {
  match @outline.items[at].content {
    :top => @write_children(at)
    :text(text) => add_escaped(edit @out, text)
    :element(element) => @write_element(at, element)
  }
}

fn Writer.write_element(edit self, at: Size, element: Element) {
  @out.add("<{element.tag.name}")
  @write_attributes(at, element)
  @out.push('>')
  if element.tag.holds is :void { return }

  // A browser drops a line feed that comes straight after these tags, so it's given a spare.
  if element.tag is :pre | :textarea and starts_with_line_feed(@outline, at) { @out.push('\n') }
  if element.code is some(code) { @out.add(code.text) }
  @write_children(at)
  @out.add("</{element.tag.name}>")
}

fn Writer.write_children(edit self, parent: Size) {
  for child in @outline.children(parent) {
    if @breaks[child].before_start { @break_line(child) }
    @write_item(child)
  }

  if @breaks[parent].before_end { @break_line(parent) }
}

// Starts a line for one of the tags of the item at `at`.
fn Writer.break_line(edit self, at: Size) {
  @out.push('\n')
  for _ in @outline.whole.depth..@outline.items[at].depth { @out.add("  ") }
}

fn Writer.write_attributes(edit self, at: Size, element: Element) {
  for index, attribute in element.attributes {
    name = attribute.name.text
    if not is_list(element.tag, attribute.name) {
      write_attribute(edit @out, name, @rewrites.get((at, index)) else attribute.value)
    } else if not element.attributes[..index].any(earlier => earlier.name.text == name) {
      var words = List<Str>()
      for other_index, other in element.attributes {
        if other.name.text != name { continue }
        value: Str = @rewrites.get((at, other_index)) else other.value
        for word in value.words() { words.push(word) }
      }

      if not words.is_empty() { write_attribute(edit @out, name, merge(words).join(" ")) }
    }
  }
}

fn write_attribute(edit out: Text, name: Str, value: Str) {
  out.add(" {name}=\"")
  add_escaped(edit out, value)
  out.push('"')
}

fn starts_with_line_feed(outline: Outline, parent: Size) -> Bool {
  for at in parent + 1..outline.items[parent].end {
    :text(text) = outline.items[at].content else return false
    if not text.is_empty() { return text.starts_with("\n") }
  }

  false
}
