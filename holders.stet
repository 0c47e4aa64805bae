// Says which children an element may have. Its tag usually settles that, by `Tag.holds` and
// `names_part`, and each exception to those two is a case of `Holder`.

import ./nodes { Element }
import ./tags { Category, Contents, Tag, names_part }

internal type Holder =
  | ordinary(Tag)
  // A `div` in a `dl` holds terms and their descriptions.
  | term_group
  // A `datalist` that has an option as a child holds no phrasing.
  | option_list
  // A `summary` or a `legend` holds headings as well as phrasing. They aren't its parts, since they
  // may be inside a transparent element.
  | phrasing_or_headings
  // A `noscript` in the `head` holds only some of the head's parts.
  | head_fallback
  // A link in an SVG element holds that element's parts.
  | svg_link(parent: Tag)

// `has_option` says whether the element has an `option` as a child.
internal fn Holder.of(tag: Tag, parent: Tag?, has_option: Bool = false) -> Holder {
  match tag {
    :div if parent is some(:dl) => :term_group
    :datalist if has_option => :option_list
    :summary | :legend => :phrasing_or_headings
    :noscript if parent is some(:head) => :head_fallback
    :a if parent is some(outer) and outer.is_always_svg() => :svg_link(outer)
    else => :ordinary(tag)
  }
}

internal fn Holder.holds(self) -> Contents {
  match self {
    :ordinary(tag) => tag.holds
    :term_group | :option_list => :parts
    :phrasing_or_headings => :phrasing
    :head_fallback | :svg_link(_) => :transparent
  }
}

// Whether this takes a child by name, whatever else it holds.
internal fn Holder.has_part(self, child: Tag) -> Bool {
  match self {
    :ordinary(tag) | :svg_link(tag) => names_part(tag, child)
    :term_group => child is :dt | :dd | :script
    :option_list => names_part(:datalist, child)
    :phrasing_or_headings => false
    :head_fallback => child is :link | :meta | :style
  }
}

// Whether this takes an element by its category, as a child or inside transparent elements.
internal fn Holder.admits(self, element: Element) -> Bool {
  is_microdata = element.tag is :meta and element.has("itemprop")
  category: Category = if is_microdata { :phrasing } else { element.tag.category }
  match category {
    :phrasing => @holds() is :phrasing | :flow
    :block if self is :phrasing_or_headings => element.tag.is_heading_content()
    :block => @holds() is :flow
    :part => false
  }
}

internal fn Holder.admits_text(self) -> Bool { @holds() is :text | :phrasing | :flow }
