// The kinds of text that people give the service.
import unicode

// Identifies a category, a community or a series, and is safe in a path.
pub type Code = Text where is_code(it), "must be 1 to 32 lower-case letters, digits, - or _"

fn is_code(text: Str) -> Bool {
  1 <= text.size <= 32 and text.bytes.all(byte => byte is 'a'..='z' | '0'..='9' | '-' | '_')
}

// The name of a category, an edition, a proposal or a series, or an answer that a category lists.
pub type Name = Text
  where it.size <= 200 and not unicode.trim(it).is_empty(), "can't be blank or over 200 bytes"

// The reason for a proposal, or a reviewer's comment.
pub type Remark = Text
  where it.size <= 8_000 and not unicode.trim(it).is_empty(), "can't be blank or over 8,000 bytes"

// What somebody wrote on a census form, which may be nothing.
pub type Written = Text where it.size <= 200, "can't be over 200 bytes"

// A written answer in the form that `answer_of` gives it. Answers are only stored and compared in
// this form.
pub type Answer = Text

// Case, spacing and invisible characters are ignored. Accents and punctuation count, since they can
// be all that tells two languages apart, as with Bare and Baré.
pub fn answer_of(written: Str) -> Answer {
  visible = unicode.split_where(written, is_invisible).join("")
  unicode.name_key(unicode.words(visible).join(" "))
}

// A tab or a line break is a control character too, but it parts two words.
fn is_invisible(char: Char) -> Bool {
  unicode.is_default_ignorable(char) or (unicode.category(char) is :control and not char.is_space())
}

expect answer_of("  Te   Reo\u{a0}MĀORI ") == "te reo māori"
expect answer_of("Ma\u{304}ori") == answer_of("Māori")
expect answer_of("Bare") != answer_of("Baré")
expect answer_of(" ") == ""
