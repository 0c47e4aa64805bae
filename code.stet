// Text that a browser runs, and that escaping therefore can't make safe.

// A script, a style sheet or an attribute's value that the programmer wrote. It can only be a
// string literal with no interpolation. Give a script its data in a data block or an attribute.
pub type Code { internal readonly text: Text }

pub Code is FromLiteral<()> {
  fn plan(pieces: [Str], _known: [()?]) -> Str fails Refused {
    [source] = pieces else fail Refused { message: "Code can't have an interpolation." }
    if hazard_in(source) is some(hazard) {
      fail Refused { message: "Code can't contain {hazard}. Put a backslash after its <." }
    }

    source
  }

  fn fill(plan: Str, .._holes: ()) -> Code { Code { text: plan } }
}

// Code is written as it is, and each of these could change where a browser thinks that it ends.
const hazards: List<Text> = ["</script", "</style", "</noscript", "<!--"]

fn hazard_in(code: Str) -> Text? {
  lower = code.lower_ascii()
  hazards.first_where(hazard => lower.contains(hazard))
}
