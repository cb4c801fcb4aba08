// An insurer's claim reference, which the agent records and a claims handler works from.

pub type Reference = Text
  where is_reference(it), "must be 1 to 30 ASCII letters, digits, hyphens or slashes"

fn is_reference(text: Str) -> Bool {
  1 <= text.size <= 30 and text.bytes.all(c => c is 'a'..='z' | 'A'..='Z' | '0'..='9' | '-' | '/')
}

// The line that a statement begins with. It says whose words these are, since they aren't the
// member's.
pub fn heading(reference: Reference) -> Text {
  "Claim reference, as recorded by the club's agent: {reference}."
}

// Whether a statement's reference, if it has one, is the one that a handler is looking for.
pub fn is_match(reference: Reference?, wanted: Reference) -> Bool {
  claim result == (reference is some(given) and given.lower_ascii() == wanted.lower_ascii())

  reference is some(given) and given.equals_no_case_ascii(wanted)
}
