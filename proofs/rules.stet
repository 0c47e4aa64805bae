// Shows that the rules follow from what each stage claims.

part of rules

internal proof fn rules_follow(plan: Plan, ids: Ids) {
  require every at in 0..plan.outline.items.size {
    is_resolved(plan.outline, ids, plan.rewrites, at)
  }

  claim has_unique_ids(plan)
  claim every at in 0..plan.outline.items.size { has_right_values(plan, at) }

  prove every at in 0..plan.outline.items.size { is_written_as_assigned(plan, ids, at) }

  prove every at in 0..plan.outline.items.size { has_right_values(plan, at) } by {
    if plan.outline.items[at].content is :element(element) {
      prove every index in 0..element.attributes.size {
        has_right_value(plan, at, element, index) and finds_its_field(plan, at, element, index)
      } by {
        value_is_right(plan, ids, at, element, index)
      }
    }
  }
}

spec fn is_written_as_assigned(plan: Plan, ids: Ids, at: Size) -> Bool {
  require at < plan.outline.items.size

  has_id = plan.outline.items[at].content is :element(element)
    and any attribute in element.attributes { attribute.name.text == "id" }
  if has_id {
    ids.assigned(at) is some(id) and written_id(plan, at) == id.bytes
  } else {
    written_id(plan, at) is none
  }
}

proof fn value_is_right(plan: Plan, ids: Ids, at: Size, element: Element, index: Size) {
  require at < plan.outline.items.size, index < element.attributes.size
  require plan.outline.items[at].content is :element(own) and identical(own, element)
  require every other in 0..plan.outline.items.size { is_written_as_assigned(plan, ids, other) }
  require is_rewritten(
    plan.outline,
    ids,
    at,
    element.tag,
    element.attributes[index],
    plan.rewrites.get((at, index)),
  )

  claim has_right_value(plan, at, element, index)
  claim finds_its_field(plan, at, element, index)
}
