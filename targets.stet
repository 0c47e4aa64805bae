// Finds the element that one name in a reference means, which is its *target*, and checks that a
// browser would find it too.

import ./drawings { can_draw_with, is_drawable, is_drawn }
import ./ids { Ids, has_name, is_given }
import ./nodes { Attribute, Element }
import ./outline { Outline, page_scope }
import ./problems { Problem }

// A name means the element that was given it in the same copy, or with `on_page`, in the page. A
// label's `for` can only mean a field, and can't leave its copy. Either has to be within reach.
internal spec fn can_mean(
  outline: Outline,
  at: Size,
  attribute: Attribute,
  name: [u8],
  found: Size,
) -> Bool {
  require at < outline.items.size

  if not is_there_with(outline, found, at) { return false }
  if not can_draw_with(outline, at, attribute.name.text, found) { return false }
  if attribute.name.text == "headers" and not share_tables(outline, found, at) { return false }

  own = outline.items[at].scope
  if outline.has_tag(at, :label) and attribute.name.text == "for" {
    return has_name(outline, found, own, name) and has_field_at(outline, found)
  }

  scope = if attribute.is_on_page { page_scope } else { own }
  has_name(outline, found, scope, id_meant(outline, scope, attribute, name))
}

// A name stands for the id that it spells. If its scope has none, that of an address or a paint is
// decoded once.
spec fn id_meant(outline: Outline, scope: Size, attribute: Attribute, name: [u8]) -> [u8] {
  if attribute.name.role is not :address | :paint or is_given(outline, scope, name) { return name }
  name.percent_decoded(false) else name
}

// Whether a browser has the element `found` whenever it has the one at `at`. When scripts run, it
// reads what's in a `noscript` as text.
internal spec fn is_there_with(outline: Outline, found: Size, at: Size) -> Bool {
  not outline.is_shut_off(found, at, :noscript)
}

// Whether every table that holds one of two cells holds the other.
spec fn share_tables(outline: Outline, first: Size, second: Size) -> Bool {
  not outline.is_shut_off(first, second, :table) and not outline.is_shut_off(second, first, :table)
}

// Returns the position of the element that `name` means, in an attribute of the element at `at`.
internal fn target(outline: Outline, ids: Ids, at: Size, attribute: Attribute, name: Str) -> Size
    fails Problem {
  proved require outline.is_tree(), ids.is_sound(outline), at < outline.items.size

  claim if succeeds { can_mean(outline, at, attribute, name.bytes, result) }

  is_label_for = outline.tag(at) is some(:label) and attribute.name.text == "for"
  scope = scope_of(outline, at, attribute)
  if is_label_for and scope != outline.items[at].scope {
    fail outline.problem(at, :label_leaves_fragment)
  }

  found = ids.find(scope, name) else fail outline.problem(at, :unknown_id(name))
  :element(element) = outline.items[found].content else panic("only elements have ids")
  is_suitable = if is_label_for {
    is_field(element)
  } else {
    is_right_kind(outline, at, attribute.name.text, element)
  }

  if not is_suitable {
    fail outline.problem(at, :wrong_target(attribute.name.text, name))
  }

  if ids.found_instead(found, attribute.name.role) is some(other) {
    fail outline.problem(other, :hides_target(name))
  }

  if outline.leaves(found, at, :noscript) { fail outline.problem(at, :target_in_noscript(name)) }
  if attribute.name.text == "headers"
      and (outline.leaves(found, at, :table) or outline.leaves(at, found, :table)) {
    fail outline.problem(at, :header_in_other_table(name))
  }

  found
}

// A name is never looked for further out, or a misspelled one could find a stranger's id.
fn scope_of(outline: Outline, at: Size, attribute: Attribute) -> Size {
  if attribute.is_on_page { page_scope } else { outline.items[at].scope }
}

// A browser ignores a reference that leads to the wrong kind of element.
fn is_right_kind(outline: Outline, at: Size, attribute: Str, target: Element) -> Bool {
  match attribute {
    "form" => target.tag is :form
    "list" => target.tag is :datalist
    "headers" => target.tag is :th | :td
    "usemap" => target.tag is :map
    "popovertarget" => target.has("popover")
    else => is_drawable(outline, at, attribute, target.tag)
  }
}

internal spec fn has_field_at(outline: Outline, at: Size) -> Bool {
  at < outline.items.size
    and outline.items[at].content is :element(element)
    and element.tag is :button | :input | :meter | :output | :progress | :select | :textarea
    and not element.is_hidden_input()
}

internal fn is_field(element: Element) -> Bool {
  element.tag is :button | :input | :meter | :output | :progress | :select | :textarea
    and not element.is_hidden_input()
}

// An address that names no id can still mean the top of the page, a route or a piece of its text.
// None of those can be drawn.
internal spec fn needs_no_target(
  outline: Outline,
  at: Size,
  attribute: Attribute,
  names: [List<u8>],
) -> Bool {
  opaque

  require at < outline.items.size

  [name] = names else return false
  scope = if attribute.is_on_page { page_scope } else { outline.items[at].scope }
  attribute.name.role is :address
    and outline.tag(at) is not some(:use | :linearGradient | :radialGradient)
    and not is_given(outline, scope, id_meant(outline, scope, attribute, name))
    and (name is [] | ['/' | '!', ..] | [':', '~', ':', ..] or name.equals_no_case_ascii("top"))
}

// Returns the position of the element that an address or a paint leads to, given what follows
// its #, or none if it names no id and needs none.
internal fn link_target(
  outline: Outline,
  ids: Ids,
  at: Size,
  attribute: Attribute,
  spelled: Str,
) -> Size? fails Problem {
  proved require outline.is_tree(), ids.is_sound(outline), ids.is_complete(outline)
  proved require at < outline.items.size, attribute.name.role is :address | :paint

  claim if succeeds {
    match result {
      some(found) => can_mean(outline, at, attribute, spelled.bytes, found)
      none => needs_no_target(outline, at, attribute, [spelled.bytes])
    }
  }

  scope = scope_of(outline, at, attribute)
  if not ids.has(scope, spelled) {
    if spelled.percent_decode() is some(decoded) and ids.has(scope, decoded) {
      return target(outline, ids, at, attribute, decoded)
    }

    if stands_alone(spelled) and not is_drawn(outline, at, attribute) { return none }
  }

  target(outline, ids, at, attribute, spelled)
}

// HTML takes "#" and "#top" for the top of the page. Scripts read "#/" and "#!" as routes, and
// "#:~:" has a browser look for text.
fn stands_alone(name: Str) -> Bool {
  name.is_empty()
    or name.equals_no_case_ascii("top")
    or name.starts_with("/")
    or name.starts_with("!")
    or name.starts_with(":~:")
}
