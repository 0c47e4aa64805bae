// Points each reference at an id in its own scope, and checks that every label has its field.

import ./addresses { as_read }
import ./attributes { is_list }
import ./ids { Ids }
import ./nodes { Attribute, Element }
import ./outline { Outline, page_scope }
import ./problems { Problem }
import ./tags { Tag }

// The values to write in place of the names that were given. A key is an element's position, and
// the attribute's among that element's.
internal type Rewrites = Map<(Size, Size), Text>

internal fn resolve(outline: Outline, ids: Ids) -> Rewrites fails Problem {
  var rewrites = Rewrites()
  for at, item in outline.items {
    :element(element) = item.content else continue
    for index, attribute in element.attributes {
      if rewrite(outline, ids, at, element.tag, attribute) is some(value) {
        rewrites[(at, index)] = value
      }
    }

    if element.tag is :label { check_label(outline, ids, at, element) }
  }

  rewrites
}

// Returns none for an attribute that's written as it was given.
fn rewrite(outline: Outline, ids: Ids, at: Size, tag: Tag, attribute: Attribute) -> Text?
    fails Problem {
  match attribute.name.role {
    :plain | :classes | :code => none
    :id => ids.of(at)
    :reference | :references => {
      var names: List<Str> = [attribute.value]
      if is_list(tag, attribute.name) { names = attribute.value.words().list() }
      names.map(name => ids.of(target(outline, ids, at, attribute, name))).join(" ")
    }
    :map_reference =>
      "#{ids.of(target(outline, ids, at, attribute, attribute.value.trim_prefix("#")))}"
    :address => {
      if tag is not :a | :area { return none }
      address = as_read(attribute.value)
      name = try address.strip_prefix("#")

      // HTML takes these two for the top of the page, unless an element has that id.
      means_top = name.is_empty() or name.equals_no_case_ascii("top")
      if means_top and ids.find(scope_of(outline, at, attribute), name) is none { return none }
      "#{ids.of(target(outline, ids, at, attribute, name)).percent_encode()}"
    }
  }
}

// A name is never looked for further out, or a misspelled one could find a stranger's id.
fn scope_of(outline: Outline, at: Size, attribute: Attribute) -> Size {
  if attribute.is_on_page { page_scope } else { outline.items[at].scope }
}

// Returns the position of the element that `name` means, in an attribute of the element at `at`.
fn target(outline: Outline, ids: Ids, at: Size, attribute: Attribute, name: Str) -> Size
    fails Problem {
  // What's found was given that name, and a label in a fragment finds a field in the same copy.
  claim if succeeds and ids.is_sound(outline) {
    outline.items[result].content is :element(found) and found.get("id") == name
  }

  claim if succeeds
      and ids.is_sound(outline)
      and outline.tag(at) is some(:label)
      and attribute.name.text == "for" {
    outline.items[at].scope == page_scope or outline.items[result].scope == outline.items[at].scope
  }

  is_label_for = outline.tag(at) is some(:label) and attribute.name.text == "for"
  scope = scope_of(outline, at, attribute)
  if is_label_for and scope != outline.items[at].scope {
    fail outline.problem(at, :label_leaves_fragment)
  }

  found = ids.find(scope, name) else fail outline.problem(at, :unknown_id(name))
  :element(element) = outline.items[found].content else panic("only elements have ids")
  is_suitable = if is_label_for { is_field(element) } else { suits(attribute.name.text, element) }
  if not is_suitable {
    fail outline.problem(at, :wrong_target(attribute.name.text, name))
  }

  found
}

// A browser ignores these references if they lead to any other kind of element.
table suits(attribute: Str, target: Element) -> Bool {
  "form"          | _ => target.tag is :form
  "list"          | _ => target.tag is :datalist
  "headers"       | _ => target.tag is :th | :td
  "usemap"        | _ => target.tag is :map
  "popovertarget" | _ => target.has("popover")
  _               | _ => true
}

fn is_field(element: Element) -> Bool {
  element.tag is :button | :input | :meter | :output | :progress | :select | :textarea
    and not element.is_hidden_input()
}

// A label's field is the one that it names, or else the first that it holds. It may hold no other.
fn check_label(outline: Outline, ids: Ids, at: Size, label: Element) fails Problem {
  var field: Size? = none
  if label.attributes.first_where(attribute => attribute.name.text == "for") is some(named) {
    field = target(outline, ids, at, named, named.value)
  }

  for inner in at + 1..outline.items[at].end {
    :element(element) = outline.items[inner].content else continue
    if not is_field(element) { continue }
    if field is some(own) and own != inner { fail outline.problem(inner, :not_the_labels_field) }
    field = inner
  }

  if field is none { fail outline.problem(at, :label_without_field) }
}
