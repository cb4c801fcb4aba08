// An insurer's claim reference, which the agent records and a claims handler works from.

pub type Reference = Text
  where is_reference(it), "must be 1 to 30 ASCII letters, digits, hyphens or slashes"

fn is_reference(text: Str) -> Bool {
  1 <= text.size <= 30 and text.bytes.all(c => c is 'a'..='z' | 'A'..='Z' | '0'..='9' | '-' | '/')
}
