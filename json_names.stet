// Compares the names in JSON's objects as a browser does.

import json

// Whether some object has the same name twice. Half a surrogate pair differs from any other half,
// and from U+FFFD.
internal fn repeats_a_name(doc: json.Doc) -> Bool {
  // This has no spacing, and one spelling for each string, in which half a surrogate pair stays an
  // escape. So two names are the same just if their bytes are.
  compact = doc.root().json()

  var open_objects = List<Set<Str>>(), at = 0
  while at < compact.size {
    end = token_end(compact, at)
    if compact[at] == '{' { open_objects.push(Set()) }
    if compact[at] == '}' { _ = open_objects.pop() }
    if compact.get(end) == ':' {
      edit names = open_objects.last() else panic("only an object has names")
      if not names.add(compact[at..end]) { return true }
    }

    at = end
  }

  false
}

// Returns the position after the string that begins at `start`, or after any other byte.
fn token_end(compact: Str, start: Size) -> Int {
  claim result > start

  if compact[start] != '"' { return start + 1 }
  var at = start + 1
  while compact[at] != '"' {
    at += if compact[at] == '\\' { 2 } else { 1 }
  }

  at + 1
}
