// Which attributes a data block may have. Its JSON comes from outside, so a browser must never run
// it. json_checking.stet checks the JSON itself.

import ./nodes { Attribute }
import ./problems { Reason }

// No type that a browser runs or obeys, such as module, importmap or text/javascript, ends like
// this.
internal spec fn keeps_data_inert(attribute: Attribute) -> Bool {
  if attribute.name.text != "type" { return attribute.name.text != "src" }
  essence = attribute.value.cut(';').0.trim().lower_ascii()
  essence.ends_with("/json") or essence.ends_with("+json")
}

// Returns why a data block can't have an attribute that another script could. `trusted` makes no
// difference, since it doesn't vouch for the JSON.
internal fn data_block_refusal(attribute: Attribute) -> Reason? {
  claim if result is none { keeps_data_inert(attribute) }

  match attribute.name.text {
    "src" => :attribute_not_allowed("src")
    "type" if not is_json_type(attribute.value) => :not_a_json_type(attribute.value)
    else => none
  }
}

// This is what the MIME Sniffing standard calls a JSON MIME type.
fn is_json_type(media_type: Str) -> Bool {
  essence = media_type.cut(';').0.trim().lower_ascii()
  if essence is "application/json" | "text/json" { return true }
  (kind, some(subtype)) = essence.cut('/') else return false
  essence.ends_with("+json") and is_token(kind) and is_token(subtype)
}

fn is_token(word: Str) -> Bool {
  not word.is_empty()
    and word.bytes.all(c => c.is_letter() or c.is_digit() or "!#$%&'*+-.^_`|~".has(c))
}
