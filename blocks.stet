// What a data block may have. Its JSON comes from outside, so a browser must never run it.

import json
import json/grammar
import ./json_reading { carries_value, escaping_keeps_value }
import ./nodes { Attribute }
import ./outline { Outline }
import ./problems { Problem, Reason }
import ./spelling { source_html }

const max_json_depth = 100

// Without `from_request`, a byte order mark would be skipped, and JSON.parse refuses one.
const strict = json.Options { max_depth: max_json_depth, from_request: true }

// No type that a browser runs or obeys, such as module, importmap or text/javascript, ends like
// this.
internal spec fn keeps_block_inert(attribute: Attribute) -> Bool {
  if attribute.name.text != "type" { return attribute.name.text != "src" }
  essence = attribute.value.cut(';').0.trim().lower_ascii()
  essence.ends_with("/json") or essence.ends_with("+json")
}

// Returns why a block can't have an attribute that another script could. `trusted` makes no
// difference, since it doesn't vouch for the JSON.
internal fn block_refusal(attribute: Attribute) -> Reason? {
  claim if result is none { keeps_block_inert(attribute) }

  match attribute.name.text {
    "src" => :attribute_not_allowed("src")
    "type" if not is_json_type(attribute.value) => :not_a_json_type(attribute.value)
    else => none
  }
}

// This is what the MIME Sniffing standard calls a JSON MIME type.
fn is_json_type(media_type: Str) -> Bool {
  essence = media_type.cut(';').0.trim().lower_ascii()
  if essence is "application/json" | "text/json" { return true }
  (kind, some(subtype)) = essence.cut('/') else return false
  essence.ends_with("+json") and is_token(kind) and is_token(subtype)
}

fn is_token(word: Str) -> Bool {
  not word.is_empty()
    and word.bytes.all(c => c.is_letter() or c.is_digit() or "!#$%&'*+-.^_`|~".has(c))
}

// Each block was given one JSON value, and what's written for it reads back as that value.
internal spec fn has_sound_json(outline: Outline) -> Bool {
  every item in outline.items {
    if item.content is :element(element) and element.source is some(:json(text)) {
      grammar.is_valid(text.bytes) and carries_value(source_html(element), text.bytes)
    }
  }
}

internal fn check_json(outline: Outline) fails Problem {
  claim if succeeds { has_sound_json(outline) }

  for at, item in outline.items {
    :element(element) = item.content else continue
    some(:json(text)) = element.source else continue
    if fault_in(text) is some(fault) { fail outline.problem(at, :invalid_json(fault)) }
    proof escaping_keeps_value(text.bytes)
  }
}

// Returns what's wrong with a text, in words that follow its name, as in "must be JSON, but is
// empty". Tests pass a smaller `max_bytes`.
fn fault_in(text: Str, max_bytes: Int = json.max_size) -> Text? {
  claim if result is none { grammar.is_valid(text.bytes) }

  options = json.Options { ..strict, max_bytes }
  _ = json.parse_with(text, options) catch error {
    return match error.cause {
      :duplicate_name if differs_by_surrogates(text, options) => none
      :too_deep => "is nested more than {max_json_depth} levels deep"
      else => "{error.reason}"
    }
  }

  none
}

// std reads any half of a surrogate pair as U+FFFD, so it can take two names for one where a
// browser wouldn't. Returns whether that's all that it has against this text.
fn differs_by_surrogates(text: Str, options: json.Options) -> Bool {
  if not json.has_lone_surrogate(text) { return false }
  doc = json.parse_with(text, json.Options { ..options, allow_duplicates: true }) catch _ {
    return false
  }

  not repeats_a_name(doc.root().json())
}

// Takes JSON as `json()` writes it. That has no spacing, and one spelling for each string, in which
// half a surrogate pair stays an escape. So two names are the same just if their bytes are.
fn repeats_a_name(compact: Str) -> Bool {
  var open_objects = List<Set<Str>>(), at = 0
  while at < compact.size {
    end = token_end(compact, at)
    if compact[at] == '{' { open_objects.push(Set()) }
    if compact[at] == '}' { _ = open_objects.pop() }
    if compact.get(end) == ':' {
      edit names = open_objects.last() else panic("only an object has names")
      if not names.add(compact[at..end]) { return true }
    }

    at = end
  }

  false
}

// Returns the position after the string that begins at `start`, or after any other byte.
fn token_end(compact: Str, start: Size) -> Int {
  claim result > start

  if compact[start] != '"' { return start + 1 }
  var at = start + 1
  while compact[at] != '"' {
    at += if compact[at] == '\\' { 2 } else { 1 }
  }

  at + 1
}
