// Checks that a label has its field.

import ./ids { Ids }
import ./nodes { Element }
import ./outline { Outline }
import ./problems { Problem }
import ./targets { can_mean, has_field_at, is_field, is_there_with, target }

// A label names a field or holds one. It holds no more than one, and none but the one it names.
// One that it holds is there whenever the label is.
internal spec fn has_one_field(outline: Outline, at: Size) -> Bool {
  opaque

  require at < outline.items.size

  :element(label) = outline.items[at].content else return true
  if label.tag is not :label { return true }
  end = outline.items[at].end
  named = label.attributes.first_where(attribute => attribute.name.text == "for")
  (named is not none or any inner in at + 1..end { has_field_at(outline, inner) })
    and every inner in at + 1..end {
      if has_field_at(outline, inner) {
        (every other in at + 1..inner { not has_field_at(outline, other) })
          and is_there_with(outline, inner, at)
          and (named is not some(given) or can_mean(outline, at, given, given.value.bytes, inner))
      }
    }
}

// A label's field is the one that it names, or else the first that it holds. It may hold no other.
internal fn check_label(outline: Outline, ids: Ids, at: Size, label: Element) fails Problem {
  proved require outline.is_tree(), ids.is_sound(outline), at < outline.items.size
  proved require outline.items[at].content is :element(element) and identical(element, label)

  claim if succeeds { has_one_field(outline, at) }

  var field: Size? = none
  if label.attributes.first_where(attribute => attribute.name.text == "for") is some(named) {
    field = target(outline, ids, at, named, named.value)
  }

  spec named_field = field
  for inner in at + 1..outline.items[at].end {
    invariant every done in at + 1..inner {
      if has_field_at(outline, done) { field == done }
    }

    invariant field == named_field
      or (named_field is none
        and field is some(held)
        and at < held < inner
        and has_field_at(outline, held))

    :element(element) = outline.items[inner].content else continue
    if not is_field(element) { continue }
    if field is some(own) and own != inner { fail outline.problem(inner, :not_the_labels_field) }
    field = inner
  }

  found = field else fail outline.problem(at, :label_without_field)
  if outline.leaves(found, at, :noscript) { fail outline.problem(at, :field_in_noscript) }
}
