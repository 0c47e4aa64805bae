// Decides whether each element and text may stand where it does. Throughout, `ancestors` lists the
// elements around it, outermost first.

import ./nodes { Element }
import ./outline { Outline }
import ./problems { Problem, Reason }
import ./tags { Category, Contents, Tag, excludes, names_part }

internal fn check_nesting(outline: Outline) fails Problem {
  var ancestors: List<Tag> = if outline.whole is :page { [] } else { [:html, :body] }
  for at, item in outline.items {
    match item.content {
      :top => {}
      :text(_) => {
        ancestors.truncate(item.depth)
        if text_refusal(ancestors) is some(reason) { fail outline.problem(at, reason) }
      }
      :element(element) => {
        ancestors.truncate(item.depth)
        if element_refusal(ancestors, element) is some(reason) { fail outline.problem(at, reason) }
        ancestors.push(element.tag)
      }
    }
  }
}

// Even empty text is refused where text can't go, so that the answer doesn't depend on the data.
fn text_refusal(ancestors: [Tag]) -> Reason? {
  host = host_of(ancestors) else return :not_a_page
  if host.holds is :text | :phrasing | :flow { none } else { :not_allowed_in(host.tag) }
}

fn element_refusal(ancestors: [Tag], element: Element) -> Reason? {
  tag = element.tag
  host = host_of(ancestors) else return if tag is :html { none } else { :not_a_page }
  if not is_named_part(ancestors, tag) and not admits(host.holds, element) {
    return :not_allowed_in(host.tag)
  }

  for ancestor in reverse ancestors {
    if excludes(ancestor, tag) or (ancestor is :a | :button and is_interactive(element)) {
      return :not_allowed_in(ancestor)
    }
  }

  if tag is :area and not ancestors.has(:map) { return :only_allowed_in(:map) }
  none
}

// The nearest ancestor that isn't transparent, which decides what may be inside it.
data Host { tag: Tag, holds: Contents }

fn host_of(ancestors: [Tag]) -> Host? {
  at = try ancestors.find_last_where(tag => tag.holds is not :transparent)
  tag = ancestors[at]
  is_term_group = at > 0 and ancestors[at - 1] is :dl and tag is :div
  Host { tag, holds: if is_term_group { :parts } else { tag.holds } }
}

fn admits(holds: Contents, element: Element) -> Bool {
  is_microdata = element.tag is :meta and element.has("itemprop")
  category: Category = if is_microdata { :phrasing } else { element.tag.category }
  match category {
    :phrasing => holds is :phrasing | :flow
    :block => holds is :flow
    :part => false
  }
}

fn is_named_part(ancestors: [Tag], tag: Tag) -> Bool {
  match ancestors {
    [.., :dl, :div] => tag is :dt | :dd | :script
    [.., :head, :noscript] => tag is :link | :meta | :style
    [.., parent] => names_part(parent, tag)
    [] => false
  }
}

// Whether an element takes clicks of its own, which would compete with a link or button around it.
fn is_interactive(element: Element) -> Bool {
  element.has("tabindex") or match element.tag {
    :a | :button | :details | :embed | :iframe | :label | :select | :textarea => true
    :audio | :video => element.has("controls")
    :img => element.has("usemap")
    :input => not element.is_hidden_input()
    else => false
  }
}
