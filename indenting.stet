// Decides where a line may be broken without changing what a reader sees.
//
// An element is *spread* if lines are broken among its children. Whitespace is invisible at the
// edge of a block, so that's the only place where it goes.

import ./nodes { Element }
import ./outline { Item, Outline }

pub type Layout = compact | indented

// Whether a new line is started before an item, and before its end tag.
internal data Breaks { before_start: Bool = false, before_end: Bool = false }

// A line is only broken at the edge of a block, and never within running or preformatted text.
internal spec fn leaves_text_alone(outline: Outline, breaks: [Breaks]) -> Bool {
  breaks.size == outline.items.size and every at, item in outline.items {
    (not breaks[at].before_end or (is_outside_text(outline.items, at) and spares_body(outline, at)))
      and (not breaks[at].before_start
        or (is_outside_text(outline.items, item.parent) and is_at_edge(outline, at)))
  }
}

// A browser moves whitespace from after a body to inside it, so there it counts as the body's own.
internal spec fn spares_body(outline: Outline, at: Size) -> Bool {
  opaque

  require at < outline.items.size

  every last, item in outline.items {
    if item.parent == at and item.end == outline.items[at].end and outline.has_tag(last, :body) {
      is_outside_text(outline.items, last)
    }
  }
}

// Neither the item at `at` nor any around it is inline or preformatted, or has text as a child.
internal spec fn is_outside_text(items: [Item], at: Size) -> Bool {
  opaque

  every outer, item in items {
    if outer <= at < item.end { holds_no_text(items, outer) }
  }
}

spec fn holds_no_text(items: [Item], at: Size) -> Bool {
  require at < items.size

  not is_inline(items[at])
    and not (items[at].content is :element(element) and element.tag is :pre | :textarea)
    and every child in items { child.parent != at or child.content is not :text(_) }
}

// Whether there's the edge of a block just before an item, or it's in the head, which isn't shown.
// A part may be put after anything, so its start isn't an edge.
internal spec fn is_at_edge(outline: Outline, at: Size) -> Bool {
  opaque

  require at < outline.items.size

  item = outline.items[at]
  if at == 1 { return outline.whole is :page }
  if outline.items.get(item.parent)?.content is some(:element(head)) and head.tag is :head {
    return true
  }

  not is_inline(item) or every before in outline.items {
    if before.parent == item.parent and before.end == at { not is_inline(before) }
  }
}

// What may be a part of running text, or be hidden between two words of it.
spec fn is_inline(item: Item) -> Bool {
  :element(element) = item.content else return item.content is :text(_)
  element.tag.category is :phrasing
    or element.tag is :dialog | :meta | :svg
    or element.keeps_whitespace
    or element.has("hidden")
    or element.has("popover")
    or element.has("contenteditable")
    or (element.get("style") is some(style) and may_change_flow(style))
}

internal fn find_breaks(outline: Outline, layout: Layout) -> List<Breaks> {
  proved require outline.is_tree()

  claim leaves_text_alone(outline, result)
  claim if layout is :compact {
    every breaks in result { breaks == Breaks {} }
  }

  items = outline.items
  spread = find_spread(items, layout)

  // If an item is spread then so is its parent, and so are all that are around it.
  prove every at in 0..items.size {
    if spread[at] { is_outside_text(items, at) }
  }

  var breaks = List.filled(items.size, Breaks {})
  for at, item in items {
    invariant leaves_text_alone(outline, breaks)

    if item.content is :top or not spread[item.parent] { continue }
    parent = items[item.parent]
    is_in_top = parent.content is :top
    if at == item.parent + 1 {
      breaks[at].before_start = not is_in_top or outline.whole is :page
    }

    if item.end < parent.end {
      breaks[item.end].before_start = breaks_between(parent, item, items[item.end])
    } else {
      // A browser moves whitespace from after the body to inside it.
      is_tight_body = outline.tag(at) is some(:body) and not spread[at]
      breaks[item.parent].before_end = not is_in_top and not is_tight_body
    }
  }

  breaks
}

// Returns whether each item is spread.
fn find_spread(items: [Item], layout: Layout) -> List<Bool> {
  require items.all(item => item.parent < items.size)

  claim result.size == items.size
  claim if layout is :compact { not result.has(true) }

  claim every at in 0..items.size {
    if result[at] { holds_no_text(items, at) }
  }

  claim every at, item in items {
    if item.content is not :top and result[at] { result[item.parent] }
  }

  var has_text = List.filled(items.size, false), has_block = List.filled(items.size, false)
  for at, item in items {
    invariant every i in 0..at {
      if items[i].content is :text(_) { has_text[items[i].parent] }
    }

    if item.content is :text(_) { has_text[item.parent] = true }
    if item.content is :element(element) and is_block(element) { has_block[item.parent] = true }
  }

  var spread = List<Bool>()
  for at, item in items {
    invariant every i in 0..at {
      if spread[i] and items[i].content is not :top {
        items[i].parent < i and spread[items[i].parent]
      }
    }

    may_spread = match item.content {
      :top => layout is :indented
      :text(_) => false
      :element(element) => spread[item.parent] and is_block(element) and element.tag is not :pre
    }

    spread.push(may_spread and has_block[at] and not has_text[at])
  }

  spread
}

// Whether a line is broken between two children of a spread element. Nothing in a head is shown.
fn breaks_between(parent: Item, first: Item, second: Item) -> Bool {
  claim if is_inline(first) and is_inline(second) and result {
    parent.content is :element(head) and head.tag is :head
  }

  if parent.content is :element(element) and element.tag is :head { return true }
  [first.content, second.content].any(content => content is :element(element) and is_block(element))
}

// Whether an element is sure to end the running text on each side of it, and to collapse whitespace
// inside it. One that may be hidden doesn't, since the words on its two sides would then meet.
fn is_block(element: Element) -> Bool {
  element.tag.category is not :phrasing
    and element.tag is not :dialog | :meta
    and not element.keeps_whitespace
    and not ["hidden", "popover", "contenteditable"].any(name => element.has(name))
    and not (element.get("style") is some(style) and may_change_flow(style))
}

// Setting `all` resets `display` too. Only a whole name counts there, since "small" has it as well.
fn may_change_flow(style: Str) -> Bool {
  // An escape or a comment could hide any name from the search below.
  if style.has('\\') or style.contains("/*") { return true }

  // A declaration can follow a rule's braces with no semicolon.
  if style.has('{') or style.has('}') { return true }

  lower = style.lower_ascii()
  ["white-space", "display", "float", "position", "user-modify"].any(name => lower.contains(name))
    or lower.split(';').any(declaration => declaration.cut(':').0.trim() == "all")
}
