// The kinds of text that people give the service.

// Identifies a category, a community or a series, and is safe in a path.
pub type Code = Text where is_code(it), "must be 1 to 32 lower-case letters, digits, - or _"

fn is_code(text: Str) -> Bool {
  1 <= text.size <= 32 and text.bytes.all(byte => byte is 'a'..='z' | '0'..='9' | '-' | '_')
}
