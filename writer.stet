// Writes an outline that has been checked.

import ./attributes { is_list, merge }
import ./escape { add_escaped }
import ./nodes { Attribute }
import ./outline { Outline }

internal fn write(outline: Outline) -> Text {
  var out: Text = if outline.whole is :page { "<!doctype html>" } else { "" }
  write_item(edit out, outline, 0)
  out
}

fn write_item(edit out: Text, outline: Outline, at: Size) {
  match outline.items[at].content {
    :top => write_children(edit out, outline, at)
    :text(text) => add_escaped(edit out, text)
    :element(element) => {
      out.add("<{element.tag.name}")
      write_attributes(edit out, element.attributes)
      out.push('>')
      if element.tag.holds is :void { return }

      // A browser drops a line feed that comes straight after these tags, so it's given a spare.
      if element.tag is :pre | :textarea and starts_with_line_feed(outline, at) { out.push('\n') }
      if element.code is some(code) { out.add(code.text) }
      write_children(edit out, outline, at)
      out.add("</{element.tag.name}>")
    }
  }
}

fn write_children(edit out: Text, outline: Outline, parent: Size) {
  for child in outline.children(parent) { write_item(edit out, outline, child) }
}

fn write_attributes(edit out: Text, attributes: [Attribute]) {
  for index, attribute in attributes {
    name = attribute.name.text
    if not is_list(attribute.name) {
      write_attribute(edit out, name, attribute.value)
    } else if not attributes[..index].any(earlier => earlier.name.text == name) {
      var words = List<Str>()
      for other in attributes[index..] {
        if other.name.text == name { words.append(other.value.words().list()) }
      }

      if not words.is_empty() { write_attribute(edit out, name, merge(words).join(" ")) }
    }
  }
}

fn write_attribute(edit out: Text, name: Str, value: Str) {
  out.add(" {name}=\"")
  add_escaped(edit out, value)
  out.push('"')
}

fn starts_with_line_feed(outline: Outline, parent: Size) -> Bool {
  for at in parent + 1..outline.items[parent].end {
    :text(text) = outline.items[at].content else return false
    if not text.is_empty() { return text.starts_with("\n") }
  }

  false
}
