// Decides whether each element and text may stand where it does. Throughout, `ancestors` lists the
// elements around it, outermost first, and `is_in_option_list` says that the last of those is a
// `datalist` with an `option` as a child.

import ./holders { Holder }
import ./nodes { Element }
import ./outline { Outline, agree }
import ./problems { Problem, Reason }
import ./tags { Tag, excludes }

part proofs/nesting

// The elements that are open at some point of a page, outermost first. The claims don't use the
// tables. They name the nestings that a browser is best known for rearranging.
type OpenElements { tags: List<Tag> }
  claim every i in 0..@tags.size {
    every j in i + 1..@tags.size {
      if @tags[i] is :a | :button | :form | :label { @tags[j] != @tags[i] }
    }
  }

  claim every i in 0..@tags.size {
    every j in i + 1..@tags.size {
      if @tags[i] is :p {
        not ends_paragraph(@tags[j]) and (@tags[j] is not :hr or @tags[j - 1] is :select)
      }
    }
  }

  claim every i in 0..@tags.size {
    every j in i + 1..@tags.size {
      if @tags[i] is :svg { is_svg_name(@tags[j]) }
    }
  }

  claim every i in 1..@tags.size { @tags[i - 1] is not :title | :desc }

// The start tags at which a browser closes an open paragraph or cell, or which it ignores there.
// An `hr` isn't listed, as it may be in a `select`.
spec fn ends_paragraph(tag: Tag) -> Bool {
  tag is :address | :article | :aside | :blockquote | :details | :dialog | :div | :dl | :fieldset
    | :figcaption | :figure | :footer | :form | :header | :hgroup | :main | :menu | :nav | :ol | :p
    | :pre | :search | :section | :summary | :table | :ul | :h1 | :h2 | :h3 | :h4 | :h5 | :h6 | :li
    | :dd | :dt | :legend | :html | :head | :body | :caption | :col | :colgroup | :thead | :tbody
    | :tfoot | :tr | :td | :th
}

// Outside an `svg`, a browser would make an unknown HTML element of any of these.
spec fn needs_svg(tag: Tag) -> Bool {
  tag is :g | :defs | :symbol | :mask | :clipPath | :use | :text | :tspan | :desc | :path | :rect
    | :circle | :ellipse | :line | :polyline | :polygon | :linearGradient | :radialGradient | :stop
}

// Inside one, any other tag would close it, or be taken for an SVG element.
spec fn is_svg_name(tag: Tag) -> Bool { needs_svg(tag) or tag is :svg | :a | :title }

// Opens an element, or returns why it can't go here.
fn OpenElements.open(edit self, element: Element, is_in_option_list: Bool) -> Reason? {
  claim if result is none and (old @tags).last() is some(parent) {
    not is_childless(parent) and parent is not :textarea | :title | :desc
  }

  claim if result is none and needs_svg(element.tag) { ends_in_svg(old @tags) }
  claim @tags == if result is none { old @tags + [element.tag] } else { old @tags }

  if element_refusal(@tags, element, is_in_option_list) is some(reason) { return reason }
  @tags.push(element.tag)
  none
}

fn OpenElements.close_to(edit self, depth: Size) { @tags.truncate(depth) }

// No link, button, form or label is inside another of its kind, and no block is inside a paragraph.
// Only SVG is inside an `svg`.
internal spec fn has_no_known_misnesting(outline: Outline) -> Bool {
  every at in 0..outline.items.size {
    every outer in 0..at { may_hold(outline, outer, at) }
  }
}

spec fn may_hold(outline: Outline, outer: Size, at: Size) -> Bool {
  require outer < at < outline.items.size

  item = outline.items[at]
  :element(around) = outline.items[outer].content else return true
  :element(element) = item.content else return true
  if at >= outline.items[outer].end { return true }
  match around.tag {
    :a | :button | :form | :label => element.tag != around.tag
    :p if element.tag is :hr => outline.has_tag(item.parent, :select)
    :p => not ends_paragraph(element.tag)
    :svg => is_svg_name(element.tag)
    else => true
  }
}

// Each element that only SVG has is inside an `svg`.
internal spec fn has_no_stray_svg(outline: Outline) -> Bool {
  every at in 0..outline.items.size { not is_stray_svg(outline, at) }
}

spec fn is_stray_svg(outline: Outline, at: Size) -> Bool {
  require at < outline.items.size

  outline.items[at].content is :element(element)
    and needs_svg(element.tag)
    and every outer in 0..at {
      not outline.has_tag(outer, :svg) or outline.items[outer].end <= at
    }
}

// Escaping wouldn't make text safe in a script or a style sheet, so those have no children. Nor has
// a void element, and no element is put where a browser would take its tags for text.
internal spec fn keeps_text_apart(outline: Outline) -> Bool {
  every at in 1..outline.items.size { may_be_child(outline, at) }
}

spec fn may_be_child(outline: Outline, at: Size) -> Bool {
  require at < outline.items.size

  item = outline.items[at]
  :element(parent) = outline.items.get(item.parent)?.content else return true
  not is_childless(parent.tag)
    and (parent.tag is not :textarea | :title | :desc or item.content is :text(_))
}

spec fn is_childless(tag: Tag) -> Bool { tag is :script | :style | :iframe or tag.holds is :void }

internal fn check_nesting(outline: Outline) fails Problem {
  proved require outline.is_tree()

  claim if succeeds {
    has_no_known_misnesting(outline) and has_no_stray_svg(outline) and keeps_text_apart(outline)
  }

  option_lists = datalists_with_options(outline)
  var around = OpenElements { tags: if outline.whole is :page { [] } else { [:html, :body] } }
  for at, item in outline.items {
    // A part's `body` is never closed, so nothing at its top is in an SVG element.
    invariant around.tags.size >= outline.whole.depth
    invariant outline.whole is :page or around.tags[1] is :body

    // Each element that's still open is in `around`, at its own depth.
    invariant every outer in 1..at {
      if at < outline.items[outer].end {
        depth = outline.items[outer].depth
        depth < around.tags.size and outline.tag(outer) == some(around.tags[depth])
      }
    }

    invariant every inner in 0..at {
      every outer in 0..inner { may_hold(outline, outer, inner) }
    }

    invariant every done in 0..at { has_svg_host(outline, done) }

    if item.content is :top { continue }
    prove item.parent == 0 or agree(item.parent, outline.items[item.parent], at, item)
    around.close_to(item.depth)
    prove around.tags.size == item.depth
    prove item.parent == 0 or outline.tag(item.parent) == around.tags.last()

    is_in_option_list = option_lists.has(item.parent)
    refusal = if item.content is :element(element) {
      around.open(element, is_in_option_list)
    } else {
      text_refusal(around.tags, is_in_option_list)
    }

    if refusal is some(reason) { fail outline.problem(at, reason) }
  }

  proof hosts_lead_to_svg(outline, outline.items.size)
}

// Returns the position of each `datalist` that has an option as a child. That depends on siblings,
// but it isn't left to order.stet, since a stray child has to be reported in its turn among the
// other problems with nesting.
fn datalists_with_options(outline: Outline) -> Set<Size> {
  var found = Set<Size>()
  for at, item in outline.items {
    if outline.tag(at) is some(:option) and outline.tag(item.parent) is some(:datalist) {
      found.add(item.parent)
    }
  }

  found
}

// Even empty text is refused where text can't go, so that the answer doesn't depend on the data.
fn text_refusal(ancestors: [Tag], is_in_option_list: Bool = false) -> Reason? {
  claim if result is none and ancestors.last() is some(parent) { not is_childless(parent) }

  host = host_in(ancestors) else return :not_a_page
  if holder_at(ancestors, host, is_in_option_list).admits_text() { return none }
  :not_allowed_in(ancestors[host])
}

fn element_refusal(ancestors: [Tag], element: Element, is_in_option_list: Bool = false) -> Reason? {
  claim if result is none and ancestors.last() is some(parent) {
    not is_childless(parent) and parent is not :textarea | :title | :desc
  }

  tag = element.tag
  host = host_in(ancestors) else return if tag is :html { none } else { :not_a_page }
  if not holder_at(ancestors, host, is_in_option_list).admits(element)
      and not holder_at(ancestors, ancestors.size - 1, is_in_option_list).has_part(tag) {
    return :not_allowed_in(ancestors[host])
  }

  for ancestor in reverse ancestors {
    if excludes(ancestor, tag) or (ancestor is :a | :button and is_interactive(element)) {
      return :not_allowed_in(ancestor)
    }
  }

  if tag is :area and not ancestors.has(:map) { return :only_allowed_in(:map) }
  none
}

// Returns the index of the *host*, which is the nearest ancestor that isn't transparent. It decides
// what may be inside it, apart from the parent's own parts.
fn host_in(ancestors: [Tag]) -> Size? {
  ancestors.find_last_where(tag => tag.holds is not :transparent)
}

fn holder_at(ancestors: [Tag], index: Size, is_in_option_list: Bool) -> Holder {
  Holder.of(ancestors[index], ancestors.get(index - 1), is_in_option_list)
}

// Whether an element takes clicks of its own, which would compete with a link or button around it.
fn is_interactive(element: Element) -> Bool {
  element.has("tabindex") or match element.tag {
    :a | :button | :details | :embed | :iframe | :label | :select | :textarea => true
    :audio | :video => element.has("controls")
    :img => element.has("usemap")
    :input => not element.is_hidden_input()
    else => false
  }
}
