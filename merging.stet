// Merges the attributes that are lists of words, such as `class` and `aria-describedby`.

import ./escape { escaped, escaping_is_one_to_one, replace_nuls }
import ./names { AttributeName }
import ./tags { Tag }

// Whether an element may be given this attribute several times, to have the words merged.
internal fn is_list(tag: Tag, name: AttributeName) -> Bool {
  if tag is :label and name.text == "for" { return false }
  name.role is :classes | :references
}

internal spec fn first_uses(words: [List<u8>]) -> [List<u8>] {
  last = words.last() else return []
  earlier = words[..words.size - 1]
  if earlier.has(last) { first_uses(earlier) } else { first_uses(earlier) + [last] }
}

internal spec fn without_nuls(words: [List<u8>]) -> [List<u8>] {
  words.map(word => word.replace("\0", "\u{fffd}"))
}

// Returns the value to write for all the words of an element's lists that have one name.
internal fn merged_list(words: [Str]) -> Text {
  claim result.bytes == first_uses(without_nuls(words)).join(" ")

  if not words.any(word => word.has(0)) {
    prove without_nuls(words) == words
    return merge(words).join(" ")
  }

  replaced = words.map(word => replace_nuls(word))
  borrowed = replaced.map(word => word[..])
  merge(borrowed).join(" ")
}

// Returns each word once, in the order in which they first appear.
fn merge(words: [Str]) -> List<Str> {
  proved require every word in words { not word.has(0) }

  claim result == first_uses(words)
  claim every word in words { result.has(word) }
  claim every word in result { words.has(word) }
  claim every i in 0..result.size {
    every j in 0..i { escaped(result[i].bytes) != escaped(result[j].bytes) }
  }

  var seen = Set<Str>(), merged = List<Str>()
  for done, word in words {
    invariant merged == first_uses(words[..done])
    invariant every other in words { seen.has(other) == words[..done].has(other) }

    if seen.has(word) { continue }
    seen.add(word)
    merged.push(word)
  }

  prove every i in 0..merged.size {
    every j in 0..i { escaped(merged[i].bytes) != escaped(merged[j].bytes) }
  } by {
    escaping_is_one_to_one(merged[i].bytes, merged[j].bytes)
  }

  merged
}
