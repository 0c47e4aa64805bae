// Points each reference at an id in its own scope, and checks that every label has its field.

import ./addresses { as_read }
import ./attributes { is_list }
import ./base { check_under_base, has_base, stays_on_page }
import ./drawings { can_draw_with, has_gradient_at, is_drawable, is_drawn }
import ./ids { Ids, has_name, is_given, is_word }
import ./nodes { Attribute, Element }
import ./outline { Outline, page_scope }
import ./paints { reference_in }
import ./problems { Problem }
import ./tags { Tag }

// The values to write in place of the names that were given. A key is an element's position, and
// the attribute's among that element's.
internal type Rewrites = Map<(Size, Size), Text>

// The position of an element, and that of one which it depends on.
internal type Dependency = (Int, Int)

// `drawn` has the references that elements are drawn with, in the order of the page.
internal data Resolution { rewrites: Rewrites, drawn: List<Dependency> }

// Each id is to be written as it was assigned, and each reference as the id of its target.
internal spec fn is_resolved(outline: Outline, ids: Ids, rewrites: Rewrites, at: Size) -> Bool {
  require at < outline.items.size

  :element(element) = outline.items[at].content else return true
  every index, attribute in element.attributes {
    is_rewritten(outline, ids, at, element.tag, attribute, rewrites.get((at, index)))
  }
}

internal spec fn is_rewritten(
  outline: Outline,
  ids: Ids,
  at: Size,
  tag: Tag,
  attribute: Attribute,
  value: Text?,
) -> Bool {
  opaque

  require at < outline.items.size

  if attribute.name.role is :id { return value is not none and value == ids.assigned(at) }
  names = names_in(tag, attribute) else return value is none
  written = value else return needs_no_target(outline, at, attribute, names)
  words = if is_list(tag, attribute.name) { written.bytes.word_list() } else { [written.bytes] }
  words.size == names.size
    and every i in 0..names.size { leads_to(outline, ids, at, attribute, names[i], words[i]) }
}

// Returns the names that an attribute refers to, or none if it isn't a reference.
internal spec fn names_in(tag: Tag, attribute: Attribute) -> List<List<u8>>? {
  given = attribute.value
  match attribute.name.role {
    :plain | :classes | :code | :id => none
    :reference | :references => if is_list(tag, attribute.name) {
      given.bytes.word_list()
    } else {
      [given.bytes]
    }
    :map_reference => [given.trim_prefix("#").bytes]
    :address => if as_read(given).strip_prefix("#") is some(name) { [name.bytes] } else { none }
    :paint => if reference_in(given) is some(reference) { [reference.name.bytes] } else { none }
  }
}

// An address that names no id can still mean the top of the page, a route or a piece of its text.
// None of those can be drawn.
internal spec fn needs_no_target(
  outline: Outline,
  at: Size,
  attribute: Attribute,
  names: [List<u8>],
) -> Bool {
  opaque

  require at < outline.items.size

  [name] = names else return false
  scope = if attribute.is_on_page { page_scope } else { outline.items[at].scope }
  attribute.name.role is :address
    and outline.tag(at) is not some(:use | :linearGradient | :radialGradient)
    and not is_given(outline, scope, id_meant(outline, scope, attribute, name))
    and (name is [] | ['/' | '!', ..] | [':', '~', ':', ..] or name.equals_no_case_ascii("top"))
}

// A name stands for the id that it spells. If its scope has none, that of an address or a paint is
// decoded once.
spec fn id_meant(outline: Outline, scope: Size, attribute: Attribute, name: [u8]) -> [u8] {
  if attribute.name.role is not :address | :paint or is_given(outline, scope, name) { return name }
  name.percent_decoded(false) else name
}

// How this attribute writes an id that it refers to.
internal spec fn as_reference(attribute: Attribute, id: [u8]) -> [u8] {
  match attribute.name.role {
    :map_reference => "#" + id
    :address => "#" + id.url_coded()
    :paint => {
      rest: [u8] = if reference_in(attribute.value) is some(given) { given.rest.bytes } else { "" }
      "url(#" + id.url_coded() + ")" + rest
    }
    else => id
  }
}

// Whether `word` has the id of an element that `name` can mean, in this attribute.
internal spec fn leads_to(
  outline: Outline,
  ids: Ids,
  at: Size,
  attribute: Attribute,
  name: [u8],
  word: [u8],
) -> Bool {
  opaque

  require at < outline.items.size

  any found in 0..outline.items.size {
    can_mean(outline, at, attribute, name, found)
      and ids.assigned(found) is some(assigned)
      and as_reference(attribute, assigned.bytes) == word
  }
}

// A name means the element that was given it in the same copy, or with `on_page`, in the page. A
// label's `for` can only mean a field, and can't leave its copy. Either has to be within reach.
internal spec fn can_mean(
  outline: Outline,
  at: Size,
  attribute: Attribute,
  name: [u8],
  found: Size,
) -> Bool {
  require at < outline.items.size

  if not is_there_with(outline, found, at) { return false }
  if not can_draw_with(outline, at, attribute.name.text, found) { return false }
  if attribute.name.text == "headers" and not share_tables(outline, found, at) { return false }

  own = outline.items[at].scope
  if outline.has_tag(at, :label) and attribute.name.text == "for" {
    return has_name(outline, found, own, name) and has_field_at(outline, found)
  }

  scope = if attribute.is_on_page { page_scope } else { own }
  has_name(outline, found, scope, id_meant(outline, scope, attribute, name))
}

internal spec fn lists_targets(outline: Outline, references: [Dependency], at: Size) -> Bool {
  require at < outline.items.size

  every other in 0..outline.items.size {
    not refers_to(outline, at, other) or references.has((at, other))
  }
}

internal spec fn refers_to(outline: Outline, at: Size, other: Size) -> Bool {
  require at < outline.items.size

  outline.items[at].content is :element(element)
    and any attribute in element.attributes { draws_with(outline, at, attribute, other) }
}

// Whether this attribute has the element at `at` drawn with the one at `found`.
spec fn draws_with(outline: Outline, at: Size, attribute: Attribute, found: Size) -> Bool {
  opaque

  require at < outline.items.size

  :element(element) = outline.items[at].content else return false
  some([name]) = names_in(element.tag, attribute) else return false
  is_reuse = attribute.name.text == "href" and (element.tag is :use or has_gradient_at(outline, at))
  (is_reuse or attribute.name.text is "fill" | "stroke" | "clip-path" | "mask")
    and can_mean(outline, at, attribute, name, found)
}

// Whether a browser has the element `found` whenever it has the one at `at`. When scripts run, it
// reads what's in a `noscript` as text.
spec fn is_there_with(outline: Outline, found: Size, at: Size) -> Bool {
  not outline.is_shut_off(found, at, :noscript)
}

// Whether every table that holds one of two cells holds the other.
spec fn share_tables(outline: Outline, first: Size, second: Size) -> Bool {
  not outline.is_shut_off(first, second, :table) and not outline.is_shut_off(second, first, :table)
}

internal spec fn has_field_at(outline: Outline, at: Size) -> Bool {
  at < outline.items.size
    and outline.items[at].content is :element(element)
    and element.tag is :button | :input | :meter | :output | :progress | :select | :textarea
    and not element.is_hidden_input()
}

// A label names a field or holds one. It holds no more than one, and none but the one it names.
// One that it holds is there whenever the label is.
internal spec fn has_one_field(outline: Outline, at: Size) -> Bool {
  opaque

  require at < outline.items.size

  :element(label) = outline.items[at].content else return true
  if label.tag is not :label { return true }
  end = outline.items[at].end
  named = label.attributes.first_where(attribute => attribute.name.text == "for")
  (named is not none or any inner in at + 1..end { has_field_at(outline, inner) })
    and every inner in at + 1..end {
      if has_field_at(outline, inner) {
        (every other in at + 1..inner { not has_field_at(outline, other) })
          and is_there_with(outline, inner, at)
          and (named is not some(given) or can_mean(outline, at, given, given.value.bytes, inner))
      }
    }
}

internal fn resolve(outline: Outline, ids: Ids) -> Resolution fails Problem {
  proved require outline.is_tree(), ids.is_sound(outline), ids.is_complete(outline)

  claim if succeeds {
    every at in 0..outline.items.size {
      is_resolved(outline, ids, result.rewrites, at)
        and lists_targets(outline, result.drawn, at)
        and has_one_field(outline, at)
        and stays_on_page(outline, at)
    }
  }

  is_under_base = has_base(outline)
  var rewrites = Rewrites(), drawn = List<Dependency>()
  for at, item in outline.items {
    // The labels and addresses so far have been checked.
    invariant every done in 0..at {
      has_one_field(outline, done) and stays_on_page(outline, done)
    }

    :element(element) = item.content else continue
    if is_under_base and element.tag is not :base { check_under_base(outline, at, element) }
    for index, attribute in element.attributes {
      invariant every key, _ in rewrites { key.0 < at or (key.0 == at and key.1 < index) }
      invariant every done in 0..at { is_resolved(outline, ids, rewrites, done) }
      invariant every done in 0..index {
        is_rewritten(
          outline,
          ids,
          at,
          element.tag,
          element.attributes[done],
          rewrites.get((at, done)),
        )
      }

      // No reference of a drawing has been missed.
      invariant every done in 0..at { lists_targets(outline, drawn, done) }
      invariant every done in 0..index {
        every other in 0..outline.items.size {
          not draws_with(outline, at, element.attributes[done], other) or drawn.has((at, other))
        }
      }

      if rewrite(outline, ids, at, element.tag, attribute) is some(value) {
        rewrites[(at, index)] = value
      }

      if drawn_target(outline, ids, at, attribute) is some(found) { drawn.push((at, found)) }
    }

    if element.tag is :label { check_label(outline, ids, at, element) }
  }

  Resolution { rewrites, drawn }
}

// Returns none for an attribute that's written as it was given.
fn rewrite(outline: Outline, ids: Ids, at: Size, tag: Tag, attribute: Attribute) -> Text?
    fails Problem {
  proved require outline.is_tree(), ids.is_sound(outline), ids.is_complete(outline)
  proved require at < outline.items.size, outline.has_tag(at, tag)

  claim if succeeds { is_rewritten(outline, ids, at, tag, attribute, result) }

  match attribute.name.role {
    :plain | :classes | :code => none
    :id => ids.of(at)
    :reference | :references => {
      var names: List<Str> = [attribute.value]
      if is_list(tag, attribute.name) { names = attribute.value.words().list() }
      targets = names.map(name => target(outline, ids, at, attribute, name))
      written = targets.map(found => ids.of(found))

      // Each id leads to its target, and joining them keeps them apart.
      prove every i in 0..names.size {
        leads_to(outline, ids, at, attribute, names[i].bytes, written[i].bytes)
      } by {
        prove can_mean(outline, at, attribute, names[i].bytes, targets[i])
        prove ids.assigned(targets[i]) == written[i]
      }

      prove written.join(" ").bytes.word_list() == written
      written.join(" ")
    }
    :map_reference =>
      "#{ids.of(target(outline, ids, at, attribute, attribute.value.trim_prefix("#")))}"
    :address => {
      address = as_read(attribute.value)
      spelled = try address.strip_prefix("#")
      "#{ids.of(try link_target(outline, ids, at, attribute, spelled)).percent_encode()}"
    }
    :paint => {
      reference = try reference_in(attribute.value)
      found = try link_target(outline, ids, at, attribute, reference.name)
      "url(#{ids.of(found).percent_encode()}){reference.rest}"
    }
  }
}

// Returns the position of the element that an address or a paint leads to, given what follows
// its #, or none if it names no id and needs none.
fn link_target(outline: Outline, ids: Ids, at: Size, attribute: Attribute, spelled: Str) -> Size?
    fails Problem {
  proved require outline.is_tree(), ids.is_sound(outline), ids.is_complete(outline)
  proved require at < outline.items.size, attribute.name.role is :address | :paint

  claim if succeeds {
    match result {
      some(found) => can_mean(outline, at, attribute, spelled.bytes, found)
      none => needs_no_target(outline, at, attribute, [spelled.bytes])
    }
  }

  scope = scope_of(outline, at, attribute)
  if not ids.has(scope, spelled) {
    if spelled.percent_decode() is some(decoded) and ids.has(scope, decoded) {
      return target(outline, ids, at, attribute, decoded)
    }

    if stands_alone(spelled) and not is_drawn(outline, at, attribute) { return none }
  }

  target(outline, ids, at, attribute, spelled)
}

// Returns the position of the element that this attribute has the one at `at` drawn with, if any.
fn drawn_target(outline: Outline, ids: Ids, at: Size, attribute: Attribute) -> Size? fails Problem {
  proved require outline.is_tree(), ids.is_sound(outline), ids.is_complete(outline)
  proved require at < outline.items.size

  claim if succeeds {
    every found in 0..outline.items.size {
      not draws_with(outline, at, attribute, found) or result == found
    }
  }

  if not is_drawn(outline, at, attribute) { return none }
  if attribute.name.role is :paint {
    reference = try reference_in(attribute.value)
    return link_target(outline, ids, at, attribute, reference.name)
  }

  address = as_read(attribute.value)
  link_target(outline, ids, at, attribute, try address.strip_prefix("#"))
}

// HTML takes "#" and "#top" for the top of the page. Scripts read "#/" and "#!" as routes, and
// "#:~:" has a browser look for text.
fn stands_alone(name: Str) -> Bool {
  name.is_empty()
    or name.equals_no_case_ascii("top")
    or name.starts_with("/")
    or name.starts_with("!")
    or name.starts_with(":~:")
}

// A name is never looked for further out, or a misspelled one could find a stranger's id.
fn scope_of(outline: Outline, at: Size, attribute: Attribute) -> Size {
  if attribute.is_on_page { page_scope } else { outline.items[at].scope }
}

// Returns the position of the element that `name` means, in an attribute of the element at `at`.
fn target(outline: Outline, ids: Ids, at: Size, attribute: Attribute, name: Str) -> Size
    fails Problem {
  proved require outline.is_tree(), ids.is_sound(outline), at < outline.items.size

  claim if succeeds { can_mean(outline, at, attribute, name.bytes, result) }

  is_label_for = outline.tag(at) is some(:label) and attribute.name.text == "for"
  scope = scope_of(outline, at, attribute)
  if is_label_for and scope != outline.items[at].scope {
    fail outline.problem(at, :label_leaves_fragment)
  }

  found = ids.find(scope, name) else fail outline.problem(at, :unknown_id(name))
  :element(element) = outline.items[found].content else panic("only elements have ids")
  is_suitable = if is_label_for {
    is_field(element)
  } else {
    is_right_kind(outline, at, attribute.name.text, element)
  }

  if not is_suitable {
    fail outline.problem(at, :wrong_target(attribute.name.text, name))
  }

  if ids.found_instead(found, attribute.name.role) is some(other) {
    fail outline.problem(other, :hides_target(name))
  }

  if outline.leaves(found, at, :noscript) { fail outline.problem(at, :target_in_noscript(name)) }
  if attribute.name.text == "headers"
      and (outline.leaves(found, at, :table) or outline.leaves(at, found, :table)) {
    fail outline.problem(at, :header_in_other_table(name))
  }

  found
}

// A browser ignores a reference that leads to the wrong kind of element.
fn is_right_kind(outline: Outline, at: Size, attribute: Str, target: Element) -> Bool {
  match attribute {
    "form" => target.tag is :form
    "list" => target.tag is :datalist
    "headers" => target.tag is :th | :td
    "usemap" => target.tag is :map
    "popovertarget" => target.has("popover")
    else => is_drawable(outline, at, attribute, target.tag)
  }
}

fn is_field(element: Element) -> Bool {
  element.tag is :button | :input | :meter | :output | :progress | :select | :textarea
    and not element.is_hidden_input()
}

// A label's field is the one that it names, or else the first that it holds. It may hold no other.
fn check_label(outline: Outline, ids: Ids, at: Size, label: Element) fails Problem {
  proved require outline.is_tree(), ids.is_sound(outline), at < outline.items.size
  proved require outline.items[at].content is :element(element) and identical(element, label)

  claim if succeeds { has_one_field(outline, at) }

  var field: Size? = none
  if label.attributes.first_where(attribute => attribute.name.text == "for") is some(named) {
    field = target(outline, ids, at, named, named.value)
  }

  spec named_field = field
  for inner in at + 1..outline.items[at].end {
    invariant every done in at + 1..inner {
      if has_field_at(outline, done) { field == done }
    }

    invariant field == named_field
      or (named_field is none
        and field is some(held)
        and at < held < inner
        and has_field_at(outline, held))

    :element(element) = outline.items[inner].content else continue
    if not is_field(element) { continue }
    if field is some(own) and own != inner { fail outline.problem(inner, :not_the_labels_field) }
    field = inner
  }

  found = field else fail outline.problem(at, :label_without_field)
  if outline.leaves(found, at, :noscript) { fail outline.problem(at, :field_in_noscript) }
}
