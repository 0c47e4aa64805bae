// All the rules that are proved of the HTML that `render_page` and `render_part` return. README.md
// gives them in words, and says what they leave out. Nothing here runs.

import ./attributes { has_no_outside_code }
import ./base { stays_on_page }
import ./ids { Ids, is_well_formed_id }
import ./indenting { Breaks, Layout, leaves_text_alone }
import ./json_checking { has_sound_json }
import ./labels { has_one_field }
import ./listing { listing_of }
import ./loops { has_no_loop }
import ./merging { is_list }
import ./nesting { has_no_known_misnesting, has_no_stray_svg, keeps_text_apart }
import ./nodes { Attribute, Element, Node }
import ./outline { Whole }
import ./reading { is_read_as_planned, is_within_model }
import ./references { as_reference, is_resolved, is_rewritten, names_in }
import ./spelling { html_of, value_of, written_value }
import ./targets { can_mean, has_field_at, needs_no_target }
import ./writer { Plan }

part proofs/rules

// Whether `html` spells out the tree `root`, with ids and line breaks that keep every rule.
internal spec fn is_rendering(html: Str, root: Node, whole: Whole, layout: Layout) -> Bool {
  any plan: Plan {
    html.bytes == html_of(plan) and is_plan_of(plan, root, whole) and keeps_rules(plan, layout)
  }
}

spec fn is_plan_of(plan: Plan, root: Node, whole: Whole) -> Bool {
  plan.outline.whole == whole
    and identical(plan.outline.listing(), listing_of(root, whole.depth))
    and plan.outline.is_tree()
}

spec fn keeps_rules(plan: Plan, layout: Layout) -> Bool {
  keeps_text_apart(plan.outline)
    and (is_read_as_planned(plan) or not is_within_model(plan))
    and has_no_outside_code(plan.outline)
    and has_sound_json(plan.outline)
    and has_no_known_misnesting(plan.outline)
    and has_no_stray_svg(plan.outline)
    and has_unique_ids(plan)
    and (every at in 0..plan.outline.items.size {
      has_right_values(plan, at)
        and has_one_field(plan.outline, at)
        and stays_on_page(plan.outline, at)
    })
    and has_no_loop(plan.outline)
    and leaves_text_alone(plan.outline, plan.breaks)
    and (layout is :indented or every breaks in plan.breaks { breaks == Breaks {} })
}

spec fn has_unique_ids(plan: Plan) -> Bool {
  every at in 0..plan.outline.items.size {
    every earlier in 0..at {
      written_id(plan, at) is none or written_id(plan, at) != written_id(plan, earlier)
    }
  }
}

// The id that the item at `at` has in the HTML.
spec fn written_id(plan: Plan, at: Size) -> List<u8>? {
  opaque

  require at < plan.outline.items.size

  :element(element) = plan.outline.items[at].content else return none
  index = try element.attributes.find_where(attribute => attribute.name.text == "id")
  written_value(plan, at, element, index)
}

spec fn has_right_values(plan: Plan, at: Size) -> Bool {
  require at < plan.outline.items.size

  :element(element) = plan.outline.items[at].content else return true
  every index in 0..element.attributes.size {
    has_right_value(plan, at, element, index) and finds_its_field(plan, at, element, index)
  }
}

// An id is one word, so escaping can't make two ids alike. Each name in a reference is replaced by
// the id of its target, before lists are merged. Any other value is left as it was given.
spec fn has_right_value(plan: Plan, at: Size, element: Element, index: Size) -> Bool {
  opaque

  require at < plan.outline.items.size, index < element.attributes.size

  attribute = element.attributes[index]
  value = value_of(plan, at, element, index)
  if attribute.name.text == "id" {
    return written_id(plan, at) == value and is_well_formed_id(value)
  }

  names = names_in(element.tag, attribute) else return value == attribute.value.bytes
  if needs_no_target(plan.outline, at, attribute, names) and value == attribute.value.bytes {
    return true
  }

  words = if is_list(element.tag, attribute.name) { value.word_list() } else { [value] }
  words.size == names.size
    and every i in 0..names.size { points_at(plan, at, attribute, names[i], words[i]) }
}

// Whether `word` has the id that's written for an element which `name` can mean.
spec fn points_at(plan: Plan, at: Size, attribute: Attribute, name: [u8], word: [u8]) -> Bool {
  opaque

  require at < plan.outline.items.size

  any target in 0..plan.outline.items.size {
    can_mean(plan.outline, at, attribute, name, target)
      and written_id(plan, target) is some(id)
      and as_reference(attribute, id) == word
  }
}

// A label's `for` is written as the id of a field in its own copy. Only a label that's in no copy
// can have a field elsewhere, whose id is `on_page`. This doesn't rely on the table of references.
spec fn finds_its_field(plan: Plan, at: Size, element: Element, index: Size) -> Bool {
  opaque

  require at < plan.outline.items.size, index < element.attributes.size

  if element.tag is not :label or element.attributes[index].name.text != "for" { return true }
  scope = plan.outline.items[at].scope
  any target, item in plan.outline.items {
    has_field_at(plan.outline, target)
      and (item.scope == scope or scope == 0)
      and written_id(plan, target) is not none
      and written_id(plan, target) == written_value(plan, at, element, index)
  }
}
