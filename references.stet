// Works out what's written for each id and each reference. The same pass checks the page's `base`
// and its labels, so that the first of all those problems on the page is the one that's reported.

import ./addresses { as_read }
import ./base { base_has_href, check_under_base, stays_on_page }
import ./drawings { has_gradient_at, is_drawn }
import ./ids { Ids }
import ./labels { check_label, has_one_field }
import ./merging { is_list }
import ./nodes { Attribute }
import ./outline { Outline }
import ./paints { reference_in }
import ./problems { Problem }
import ./tags { Tag }
import ./targets { can_mean, link_target, needs_no_target, target }

// The values to write in place of the names that were given. A key is an element's position, and
// the attribute's among that element's.
internal type Rewrites = Map<(Size, Size), Text>

// The position of an element, and that of one which it depends on.
internal type Dependency = (Int, Int)

// `drawn` has the references that elements are drawn with, in the order of the page.
internal data Resolution { rewrites: Rewrites, drawn: List<Dependency> }

// Each id is to be written as it was assigned, and each reference as the id of its target.
internal spec fn is_resolved(outline: Outline, ids: Ids, rewrites: Rewrites, at: Size) -> Bool {
  require at < outline.items.size

  :element(element) = outline.items[at].content else return true
  every index, attribute in element.attributes {
    is_rewritten(outline, ids, at, element.tag, attribute, rewrites.get((at, index)))
  }
}

// Whether `references` has every element that the one at `at` is drawn with.
internal spec fn lists_targets(outline: Outline, references: [Dependency], at: Size) -> Bool {
  require at < outline.items.size

  every other in 0..outline.items.size {
    not refers_to(outline, at, other) or references.has((at, other))
  }
}

internal spec fn refers_to(outline: Outline, at: Size, other: Size) -> Bool {
  require at < outline.items.size

  outline.items[at].content is :element(element)
    and any attribute in element.attributes { draws_with(outline, at, attribute, other) }
}

internal fn resolve(outline: Outline, ids: Ids) -> Resolution fails Problem {
  proved require outline.is_tree(), ids.is_sound(outline), ids.is_complete(outline)

  claim if succeeds {
    every at in 0..outline.items.size {
      is_resolved(outline, ids, result.rewrites, at)
        and lists_targets(outline, result.drawn, at)
        and has_one_field(outline, at)
        and stays_on_page(outline, at)
    }
  }

  is_under_base = base_has_href(outline)
  var rewrites = Rewrites(), drawn = List<Dependency>()
  for at, item in outline.items {
    // The labels and addresses so far have been checked.
    invariant every done in 0..at {
      has_one_field(outline, done) and stays_on_page(outline, done)
    }

    :element(element) = item.content else continue
    if is_under_base and element.tag is not :base { check_under_base(outline, at, element) }
    for index, attribute in element.attributes {
      invariant every key, _ in rewrites { key.0 < at or (key.0 == at and key.1 < index) }
      invariant every done in 0..at { is_resolved(outline, ids, rewrites, done) }
      invariant every done in 0..index {
        is_rewritten(
          outline,
          ids,
          at,
          element.tag,
          element.attributes[done],
          rewrites.get((at, done)),
        )
      }

      // No reference of a drawing has been missed.
      invariant every done in 0..at { lists_targets(outline, drawn, done) }
      invariant every done in 0..index {
        every other in 0..outline.items.size {
          not draws_with(outline, at, element.attributes[done], other) or drawn.has((at, other))
        }
      }

      rewritten = rewrite(outline, ids, at, element.tag, attribute) else continue
      if rewritten.drawn_with is some(found) { drawn.push((at, found)) }
      rewrites[(at, index)] = rewritten.value
    }

    if element.tag is :label { check_label(outline, ids, at, element) }
  }

  Resolution { rewrites, drawn }
}

internal spec fn is_rewritten(
  outline: Outline,
  ids: Ids,
  at: Size,
  tag: Tag,
  attribute: Attribute,
  value: Text?,
) -> Bool {
  opaque

  require at < outline.items.size

  if attribute.name.role is :id { return value is not none and value == ids.assigned(at) }
  names = names_in(tag, attribute) else return value is none
  written = value else return needs_no_target(outline, at, attribute, names)
  words = if is_list(tag, attribute.name) { written.bytes.word_list() } else { [written.bytes] }
  words.size == names.size
    and every i in 0..names.size { leads_to(outline, ids, at, attribute, names[i], words[i]) }
}

// Returns the names that an attribute refers to, or none if it isn't a reference.
internal spec fn names_in(tag: Tag, attribute: Attribute) -> List<List<u8>>? {
  given = attribute.value
  match attribute.name.role {
    :plain | :classes | :code | :id => none
    :reference | :references => if is_list(tag, attribute.name) {
      given.bytes.word_list()
    } else {
      [given.bytes]
    }
    :map_reference => [given.trim_prefix("#").bytes]
    :address => if as_read(given).strip_prefix("#") is some(name) { [name.bytes] } else { none }
    :paint => if reference_in(given) is some(reference) { [reference.name.bytes] } else { none }
  }
}

// Whether `word` has the id of an element that `name` can mean, in this attribute.
internal spec fn leads_to(
  outline: Outline,
  ids: Ids,
  at: Size,
  attribute: Attribute,
  name: [u8],
  word: [u8],
) -> Bool {
  opaque

  require at < outline.items.size

  any found in 0..outline.items.size {
    can_mean(outline, at, attribute, name, found)
      and ids.assigned(found) is some(assigned)
      and as_reference(attribute, assigned.bytes) == word
  }
}

// How this attribute writes an id that it refers to.
internal spec fn as_reference(attribute: Attribute, id: [u8]) -> [u8] {
  match attribute.name.role {
    :map_reference => "#" + id
    :address => "#" + id.url_coded()
    :paint => {
      rest: [u8] = if reference_in(attribute.value) is some(given) { given.rest.bytes } else { "" }
      "url(#" + id.url_coded() + ")" + rest
    }
    else => id
  }
}

// Whether this attribute has the element at `at` drawn with the one at `found`.
spec fn draws_with(outline: Outline, at: Size, attribute: Attribute, found: Size) -> Bool {
  opaque

  require at < outline.items.size

  :element(element) = outline.items[at].content else return false
  some([name]) = names_in(element.tag, attribute) else return false
  is_reuse = attribute.name.text == "href" and (element.tag is :use or has_gradient_at(outline, at))
  (is_reuse or attribute.name.text is "fill" | "stroke" | "clip-path" | "mask")
    and can_mean(outline, at, attribute, name, found)
}

// What's written for an attribute, and the element that it has its own drawn with, if any.
data Rewrite { value: Text, drawn_with: Size? = none }

// Returns none for an attribute that's written as it was given.
fn rewrite(outline: Outline, ids: Ids, at: Size, tag: Tag, attribute: Attribute) -> Rewrite?
    fails Problem {
  proved require outline.is_tree(), ids.is_sound(outline), ids.is_complete(outline)
  proved require at < outline.items.size, outline.has_tag(at, tag)

  claim if succeeds {
    is_rewritten(outline, ids, at, tag, attribute, result?.value)
  }

  claim if succeeds {
    every found in 0..outline.items.size {
      not draws_with(outline, at, attribute, found) or result?.drawn_with == found
    }
  }

  match attribute.name.role {
    :plain | :classes | :code => none
    :id => Rewrite { value: ids.of(at) }
    :reference | :references => Rewrite { value: target_ids(outline, ids, at, tag, attribute) }
    :map_reference => {
      found = target(outline, ids, at, attribute, attribute.value.trim_prefix("#"))
      Rewrite { value: "#{ids.of(found)}" }
    }
    :address => {
      address = as_read(attribute.value)
      found = try link_target(outline, ids, at, attribute, try address.strip_prefix("#"))
      Rewrite {
        value: "#{ids.of(found).percent_encode()}",
        drawn_with: if is_drawn(outline, at, attribute) { found } else { none },
      }
    }
    :paint => {
      reference = try reference_in(attribute.value)
      found = try link_target(outline, ids, at, attribute, reference.name)
      Rewrite { value: "url(#{ids.of(found).percent_encode()}){reference.rest}", drawn_with: found }
    }
  }
}

// Returns what's written for an attribute whose value is just a name, or a list of names.
fn target_ids(outline: Outline, ids: Ids, at: Size, tag: Tag, attribute: Attribute) -> Text
    fails Problem {
  proved require outline.is_tree(), ids.is_sound(outline), at < outline.items.size
  proved require attribute.name.role is :reference | :references

  claim if succeeds { is_rewritten(outline, ids, at, tag, attribute, result) }

  var names: List<Str> = [attribute.value]
  if is_list(tag, attribute.name) { names = attribute.value.words().list() }
  targets = names.map(name => target(outline, ids, at, attribute, name))
  written = targets.map(found => ids.of(found))

  // Each id leads to its target, and joining them keeps them apart.
  prove every i in 0..names.size {
    leads_to(outline, ids, at, attribute, names[i].bytes, written[i].bytes)
  } by {
    prove can_mean(outline, at, attribute, names[i].bytes, targets[i])
    prove ids.assigned(targets[i]) == written[i]
  }

  prove written.join(" ").bytes.word_list() == written
  written.join(" ")
}
