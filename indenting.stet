// Decides where a line may be broken without changing what a reader sees.
//
// An element is *spread* if lines are broken among its children. Whitespace is invisible at the
// edge of a block, so that's the only place where it goes.

import ./nodes { Element }
import ./outline { Item }

pub type Layout = compact | indented

// Returns whether each item is spread.
internal fn find_spread(items: [Item], layout: Layout) -> List<Bool> {
  require items.all(item => item.parent < items.size)

  claim result.size == items.size
  claim if layout is :compact { not result.has(true) }

  // Text's parent is never spread, and nor is an element that's inline or preformatted.
  claim every item in items {
    if item.content is :text(_) { not result[item.parent] }
  }

  claim every at, item in items {
    if item.content is :element(element)
        and (element.tag.category is :phrasing or element.tag is :pre | :textarea) {
      not result[at]
    }
  }

  // So nothing is spread at any depth below one of those.
  claim every at, item in items {
    if item.content is not :top and result[at] { result[item.parent] }
  }

  var has_text = List.filled(items.size, false), has_block = List.filled(items.size, false)
  for at, item in items {
    invariant every i in 0..at {
      if items[i].content is :text(_) { has_text[items[i].parent] }
    }

    if item.content is :text(_) { has_text[item.parent] = true }
    if item.content is :element(element) and is_block(element) { has_block[item.parent] = true }
  }

  var spread = List<Bool>()
  for at, item in items {
    invariant every i in 0..at {
      if spread[i] { not has_text[i] }
    }

    invariant every i in 0..at {
      if spread[i] and items[i].content is not :top {
        items[i].parent < i and spread[items[i].parent]
      }
    }

    may_spread = match item.content {
      :top => layout is :indented
      :text(_) => false
      :element(element) => spread[item.parent] and is_block(element) and element.tag is not :pre
    }

    spread.push(may_spread and has_block[at] and not has_text[at])
  }

  spread
}

// Whether a line is broken between two children of a spread element. Nothing in a head is shown.
internal fn breaks_between(parent: Item, first: Item, second: Item) -> Bool {
  claim if is_inline(first) and is_inline(second) and result {
    parent.content is :element(head) and head.tag is :head
  }

  if parent.content is :element(element) and element.tag is :head { return true }
  [first.content, second.content].any(content => content is :element(element) and is_block(element))
}

spec fn is_inline(item: Item) -> Bool {
  item.content is not :element(element) or element.tag.category is :phrasing
}

// Whether an element is sure to end the running text on each side of it, and to collapse whitespace
// inside it. One that may be hidden doesn't, since the words on its two sides would then meet.
fn is_block(element: Element) -> Bool {
  element.tag.category is not :phrasing
    and element.tag is not :dialog | :meta
    and not element.keeps_whitespace
    and not ["hidden", "popover", "contenteditable"].any(name => element.has(name))
    and not (element.get("style") is some(style) and may_change_flow(style))
}

// Setting `all` resets `display` too. Only a whole name counts there, since "small" has it as well.
fn may_change_flow(style: Str) -> Bool {
  lower = style.lower_ascii()
  ["white-space", "display", "float", "position"].any(property => lower.contains(property))
    or lower.split(';').any(declaration => declaration.cut(':').0.trim() == "all")
}
