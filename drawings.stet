// An element is *drawn with* the targets of its paints, and of its `href` if it's a `use` or a
// gradient. This says what kind of element each of those has to be.

import ./nodes { Attribute }
import ./outline { Outline }
import ./tags { Tag }

// Whether the element at `at` is drawn with whatever this attribute names.
internal fn is_drawn(outline: Outline, at: Size, attribute: Attribute) -> Bool {
  attribute.name.role is :paint
    or (attribute.name.role is :address and outline.tag(at) is some(tag) and tag.draws_from_href())
}

// Whether `found` is the kind of element that this attribute needs, if it's one of a drawing's.
internal spec fn can_draw_with(outline: Outline, at: Size, attribute: Str, found: Size) -> Bool {
  require at < outline.items.size

  if attribute == "clip-path" { return outline.has_tag(found, :clipPath) }
  if attribute == "mask" { return outline.has_tag(found, :mask) }
  if attribute is "fill" | "stroke" or (attribute == "href" and has_gradient_at(outline, at)) {
    return has_gradient_at(outline, found)
  }

  if attribute != "href" or not outline.has_tag(at, :use) { return true }
  :element(used) = outline.items.get(found)?.content else return false

  // A clip is made of outlines, and only a shape or a text has one of its own.
  has_outline =
    used.tag is :path | :rect | :circle | :ellipse | :line | :polyline | :polygon | :text
  is_in_clip = outline.has_tag(outline.items[at].parent, :clipPath)
  has_outline or (not is_in_clip and used.tag is :g | :symbol | :svg | :use)
}

internal spec fn has_gradient_at(outline: Outline, at: Size) -> Bool {
  outline.has_tag(at, :linearGradient) or outline.has_tag(at, :radialGradient)
}

// Whether an attribute of the element at `at` may lead to a `target`, as far as drawing goes. A
// browser ignores a drawing's reference to any other kind of element.
internal fn is_drawable(outline: Outline, at: Size, attribute: Str, target: Tag) -> Bool {
  match attribute {
    "fill" | "stroke" => target.is_gradient()
    "clip-path" => target is :clipPath
    "mask" => target is :mask
    "href" => can_be_made_from(outline.tag(at), outline.tag(outline.items[at].parent), target)
    else => true
  }
}

table can_be_made_from(referrer: Tag?, parent: Tag?, target: Tag) -> Bool {
  some(:use)            | some(:clipPath) | _ => target.is_shape() or target is :text
  some(:use)            | _               | _ => target.is_shape() or target is :text | :g | :symbol | :svg | :use
  some(:linearGradient) | _               | _ => target.is_gradient()
  some(:radialGradient) | _               | _ => target.is_gradient()
  _                     | _               | _ => true
}
