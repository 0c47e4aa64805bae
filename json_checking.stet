// Checks that a data block's text is one JSON value, in which no object repeats a name.

import json
import json/grammar
import ./json_names { repeats_a_name }
import ./json_reading { carries_value, escaping_keeps_value }
import ./outline { Outline }
import ./problems { Problem }
import ./spelling { source_html }

const max_json_depth = 100

// Without `from_request`, a byte order mark would be skipped, and JSON.parse refuses one.
const strict = json.Options { max_depth: max_json_depth, from_request: true }

// Each data block was given one JSON value, and what's written for it reads back as that value.
internal spec fn has_sound_json(outline: Outline) -> Bool {
  every item in outline.items {
    if item.content is :element(element) and element.source is some(:json(text)) {
      grammar.is_valid(text.bytes) and carries_value(source_html(element), text.bytes)
    }
  }
}

internal fn check_json(outline: Outline) fails Problem {
  claim if succeeds { has_sound_json(outline) }

  for at, item in outline.items {
    :element(element) = item.content else continue
    some(:json(text)) = element.source else continue
    if fault_in(text) is some(fault) { fail outline.problem(at, :invalid_json(fault)) }
    proof escaping_keeps_value(text.bytes)
  }
}

// Returns what's wrong with a text, in words that follow its name, as in "must be JSON, but is
// empty". Tests pass a smaller `max_bytes`.
fn fault_in(text: Str, max_bytes: Int = json.max_size) -> Text? {
  claim if result is none { grammar.is_valid(text.bytes) }

  options = json.Options { ..strict, max_bytes }
  _ = json.parse_with(text, options) catch error {
    if error.cause is :too_deep { return "is nested more than {max_json_depth} levels deep" }

    // std decides whether a name is repeated, unless the text has half a surrogate pair. It reads
    // any such half as U+FFFD, so it can take two names for one where a browser wouldn't. Then
    // `repeats_a_name` decides, if nothing else is wrong with the text.
    if error.cause is :duplicate_name and json.has_lone_surrogate(text) {
      lenient = json.Options { ..options, allow_duplicates: true }
      doc = json.parse_with(text, lenient) catch _ { return "{error.reason}" }
      if not repeats_a_name(doc) { return none }
    }

    return "{error.reason}"
  }

  none
}
