// Reads random pages back with an HTML tokenizer, and compares what it finds with their drafts.

import html
import wellnested { Layout, render_page }
import ./growing { Draft, Extra, Name, grown_drafts, page_of }
import ./helpers { start_tags }

// An element of a draft. Copy 0 is the page, and each use of a fragment is another.
data Placed { tag: Text, extras: List<Extra>, copy_number: Int }

// What a browser should find in a body. `shape` has its text, with a NUL on each side of a tag.
data Expected { elements: List<Placed> = [], shape: Text = "", copy_count: Int = 0 }

// `copies` lists the copies of fragments that are open, and a slot closes the last of them.
fn Expected.add(edit self, drafts: [Draft], copies: [Int]) {
  for draft in drafts {
    match draft.kind {
      :text(content) => @shape.add(content)
      :group => @add(draft.children, copies)
      :slot => @add(draft.children, copies[..max(copies.size - 1, 0)])
      :fragment(_) => {
        @copy_count += 1
        @add(draft.children, copies + [@copy_count])
      }
      :element(tag, extras) => {
        name = tag.name.lower_ascii()  // That's how a tokenizer gives it.
        @elements.push(Placed { tag: name, extras, copy_number: copies.last() else 0 })
        @shape.add("\0{name}\0")
        @add(draft.children, copies)
        if not html.is_void(name) { @shape.add("\0/{name}\0") }
      }
    }
  }
}

fn expected_of(drafts: [Draft]) -> Expected {
  var expected = Expected {}
  expected.add(drafts, [])
  expected
}

fn shape_of(source: Str) -> Text {
  var shape = "", drops_line_feed = false
  for token in html.tokens(source) {
    match token {
      :start(tag) => shape.add("\0{tag.name}\0")
      :end(name) => shape.add("\0/{name}\0")
      :text(text) => shape.add(if drops_line_feed { text.trim_prefix("\n") } else { text })
      :comment(_) => shape.add("\0!\0")
    }

    drops_line_feed = token is :start(tag) and tag.name is "pre" | "textarea"
  }

  shape
}

test "a page reads back as the tags and the text that it was made of" (seed: u64) {
  drafts = grown_drafts(seed)
  around = shape_of("<!doctype html><html><head><title>T</title></head><body>")
  expect shape_of(render_page(page_of(drafts)))
    == around + expected_of(drafts).shape + shape_of("</body></html>")
}

// Returns the id that was written for the element which `name` means in this copy.
fn id_meant(name: Name, copy_number: Int, elements: [Placed], tags: [html.Tag]) -> Text {
  wanted = if name.is_on_page { 0 } else { copy_number }
  at = elements.find_where(
    element => element.extras.any(
      extra => extra is :id(given)
        and given.text == name.text
        and (element.copy_number == wanted or (given.is_on_page and wanted == 0))
    )
  )
  tags[at else panic("{name} points at nothing")].get("id") else panic("{name} lost its id")
}

// Returns the attributes that the element at `at` should have, given the ids that were written.
fn attributes_for(at: Size, elements: [Placed], tags: [html.Tag]) -> Map<Text, Text> {
  copy_number = elements[at].copy_number
  var attributes = Map<Text, Text>(), lists = Map<Text, List<Text>>()
  for extra in elements[at].extras {
    match extra {
      :id(name) => attributes["id"] = if name.is_on_page or copy_number == 0 {
        name.text
      } else {
        id_meant(name, copy_number, elements, tags)
      }
      :labels(name) => attributes["for"] = id_meant(name, copy_number, elements, tags)
      :links_to(name) =>
        attributes["href"] = "#{id_meant(name, copy_number, elements, tags).percent_encode()}"
      :filled_with(name) => attributes["fill"] =
        "url(#{id_meant(name, copy_number, elements, tags).percent_encode()}) red"
      :view_box(value) => attributes["viewbox"] = value
      :described_by(name) => {
        lists.get_or_insert("aria-describedby", [])
          .push_unique(id_meant(name, copy_number, elements, tags))
      }
      :classes(names) => for word in names.words() {
        lists.get_or_insert("class", []).push_unique(word)
      }
      :title(value) => attributes["title"] = value
      :style(value) => attributes["style"] = value
      :hidden => attributes["hidden"] = ""
      :popover => attributes["popover"] = ""
      :editable => attributes["contenteditable"] = ""
      :unindented => attributes["data-unindented"] = ""
    }
  }

  for name, words in lists { attributes[name] = words.join(" ") }
  attributes
}

test "ids are unique, references stay in their copy, and other values are kept" (seed: u64) {
  drafts = grown_drafts(seed)
  elements = expected_of(drafts).elements
  for layout in Layout.all {
    // The body's tags come after those of html, head, title and body.
    tags = start_tags(render_page(page_of(drafts), layout))[4..]
    expect tags.map(tag => tag.name) == elements.map(element => element.tag)

    var ids = Set<Str>()
    for at, tag in tags {
      expect Map.of_pairs(tag.attributes) == attributes_for(at, elements, tags)
      if tag.get("id") is some(id) {
        expect not ids.has(id)
        ids.add(id)
      }
    }
  }
}
