// Checks each element's attributes.

import ./addresses { has_safe_scheme, is_inline_image, stays_on_site }
import ./data_blocks { data_block_refusal, keeps_data_inert }
import ./merging { is_list }
import ./nodes { Attribute }
import ./outline { Outline }
import ./paints { has_stray_url, reference_in }
import ./problems { Problem, Reason }
import ./tags { Tag }

// No attribute has outside text where a browser would run it, and no paint has an unchecked url.
// Nor does one make a browser run a data block.
internal spec fn has_no_outside_code(outline: Outline) -> Bool {
  every item in outline.items {
    if item.content is :element(element) {
      every attribute in element.attributes {
        is_harmless(element.tag, attribute)
          and (element.source is not some(:json(_)) or keeps_data_inert(attribute))
      }
    }
  }
}

// This goes by the name that's written, and not by its role. `is_safe_address` is only tested.
spec fn is_harmless(tag: Tag, attribute: Attribute) -> Bool {
  name = attribute.name.text
  if name is "fill" | "stroke" | "clip-path" | "mask" { return has_no_other_url(attribute.value) }
  if attribute.is_trusted { return true }
  if name == "srcdoc" or (name.size > 2 and name.starts_with("on")) { return false }
  name is not "href" | "src" | "action" | "formaction" | "cite" | "poster" | "data"
    or is_safe_address(tag, attribute.value)
}

// All but a paint's reference is written as it was given, so that part mustn't spell `url(`.
spec fn has_no_other_url(paint: Str) -> Bool {
  kept = if reference_in(paint) is some(reference) { reference.rest } else { paint }
  not paint.has('\\') and not kept.lower_ascii().contains("url(")
}

internal fn check_attributes(outline: Outline) fails Problem {
  claim if succeeds { has_no_outside_code(outline) }

  var svg_end = 0
  for at, item in outline.items {
    :element(element) = item.content else continue
    if element.tag is :svg { svg_end = max(svg_end, item.end) }
    is_svg = at < svg_end
    for index, attribute in element.attributes {
      if element.source is some(:json(_)) and data_block_refusal(attribute) is some(reason) {
        fail outline.problem(at, reason)
      }

      if refusal(element.tag, is_svg, attribute, element.attributes[..index]) is some(reason) {
        fail outline.problem(at, reason)
      }
    }
  }
}

fn refusal(tag: Tag, is_svg: Bool, attribute: Attribute, earlier: [Attribute]) -> Reason? {
  claim if result is none { is_harmless(tag, attribute) }

  name = attribute.name
  if not name.suits(tag, is_svg) { return :attribute_not_allowed(name.text) }

  // A browser would silently keep only the first.
  if not is_list(tag, name) and earlier.any(other => other.name.text == name.text) {
    return :repeated_attribute(name.text)
  }

  if name.role is :paint and has_stray_url(attribute.value) { return :stray_url(name.text) }
  if attribute.is_trusted { return none }
  if name.role is :code { return :needs_code(name.text) }
  if name.role is :address and not is_safe_address(tag, attribute.value) {
    return :unsafe_address(name.text)
  }

  none
}

// A `base` decides which site a script with a relative address comes from.
table is_safe_address(tag: Tag, address: Str) -> Bool {
  :script or :base or :use           | _ => stays_on_site(address)
  :linearGradient or :radialGradient | _ => stays_on_site(address)
  :img                               | _ => has_safe_scheme(address) or is_inline_image(address)
  _                                  | _ => has_safe_scheme(address)
}
