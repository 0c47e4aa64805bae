// Writes an outline that has been checked.

import ./attributes { is_list, merge }
import ./escape { add_escaped }
import ./ids { Ids }
import ./nodes { Attribute, Element }
import ./outline { Outline }

type Writer { outline: read Outline, ids: read Ids, out: Text }

internal fn write(outline: Outline, ids: Ids) -> Text {
  out: Text = if outline.whole is :page { "<!doctype html>" } else { "" }
  var writer = Writer { outline, ids, out }
  writer.write_item(0)
  writer.out
}

fn Writer.write_item(edit self, at: Size) {
  match @outline.items[at].content {
    :top => @write_children(at)
    :text(text) => add_escaped(edit @out, text)
    :element(element) => @write_element(at, element)
  }
}

fn Writer.write_element(edit self, at: Size, element: Element) {
  @out.add("<{element.tag.name}")
  @write_attributes(at, element.attributes)
  @out.push('>')
  if element.tag.holds is :void { return }

  // A browser drops a line feed that comes straight after these tags, so it's given a spare.
  if element.tag is :pre | :textarea and starts_with_line_feed(@outline, at) { @out.push('\n') }
  if element.code is some(code) { @out.add(code.text) }
  @write_children(at)
  @out.add("</{element.tag.name}>")
}

fn Writer.write_children(edit self, parent: Size) {
  for child in @outline.children(parent) { @write_item(child) }
}

fn Writer.write_attributes(edit self, at: Size, attributes: [Attribute]) {
  for index, attribute in attributes {
    name = attribute.name.text
    if not is_list(attribute.name) {
      write_attribute(edit @out, name, value_of(@ids, at, attribute))
    } else if not attributes[..index].any(earlier => earlier.name.text == name) {
      var words = List<Str>()
      for other in attributes[index..] {
        if other.name.text == name { words.append(other.value.words().list()) }
      }

      if not words.is_empty() { write_attribute(edit @out, name, merge(words).join(" ")) }
    }
  }
}

fn value_of(ids: Ids, at: Size, attribute: Attribute) -> Str {
  if attribute.name.role is not :id { return attribute.value }
  ids.by_element.get(at) else panic("every element with an id was assigned one")
}

fn write_attribute(edit out: Text, name: Str, value: Str) {
  out.add(" {name}=\"")
  add_escaped(edit out, value)
  out.push('"')
}

fn starts_with_line_feed(outline: Outline, parent: Size) -> Bool {
  for at in parent + 1..outline.items[parent].end {
    :text(text) = outline.items[at].content else return false
    if not text.is_empty() { return text.starts_with("\n") }
  }

  false
}
