// Checks each element's attributes, and merges those that are lists.

import ./names { AttributeName }
import ./nodes { Attribute }
import ./outline { Outline }
import ./problems { Problem, Reason }
import ./tags { Tag }

internal fn check_attributes(outline: Outline) fails Problem {
  for at, item in outline.items {
    :element(element) = item.content else continue
    for index, attribute in element.attributes {
      if refusal(element.tag, attribute, element.attributes[..index]) is some(reason) {
        fail outline.problem(at, reason)
      }
    }
  }
}

fn refusal(tag: Tag, attribute: Attribute, earlier: [Attribute]) -> Reason? {
  name = attribute.name
  if not name.suits(tag) { return :attribute_not_allowed(name.text) }

  // A browser would silently keep only the first.
  if not is_list(name) and earlier.any(other => other.name.text == name.text) {
    return :repeated_attribute(name.text)
  }

  none
}

// Whether an element may be given this attribute several times, to have the words merged.
internal fn is_list(name: AttributeName) -> Bool { name.text == "class" }

// Returns each word once, in the order in which they first appear.
internal fn merge(words: [Str]) -> List<Str> {
  var seen = Set<Str>(), merged = List<Str>()
  for word in words {
    if seen.has(word) { continue }
    seen.add(word)
    merged.push(word)
  }

  merged
}
