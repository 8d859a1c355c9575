// The kinds of text that people give the service.
import unicode

// Identifies a category, a community or a series, and is safe in a path.
pub type Code = Text where is_code(it), "must be 1 to 32 lower-case letters, digits, - or _"

fn is_code(text: Str) -> Bool {
  1 <= text.size <= 32 and text.bytes.all(byte => byte is 'a'..='z' | '0'..='9' | '-' | '_')
}

// The limit on a name, a title or an answer, as it's written. A listed answer also has to fit in it
// once it's matched, which `codebook.listable_answer` checks. The messages below can't use a
// constant, so they spell it out.
pub const max_short_text_bytes = 200

// The name of a category or a series, a title, or an answer that a category lists.
//
// "Blank" here is just spaces, so it may be nothing but invisible characters, as some older stored
// ones are. A list refuses those with 422, and a request's other names are `VisibleName`s.
pub type Name = Text
  where it.size <= max_short_text_bytes and not unicode.trim(it).is_empty(),
    "can't be blank or over 200 bytes"

// The reason for a proposal, or a reviewer's comment. It too may be just invisible characters.
pub type Remark = Text
  where it.size <= 8_000 and not unicode.trim(it).is_empty(), "can't be blank or over 8,000 bytes"

// A title or a series' name, and a reason or a comment, as a request has to give them: with a
// character that can be seen. They're refused in the same words as text that's just spaces.
pub type VisibleName = Name where has_visible_char(it), "can't be blank or over 200 bytes"
pub type VisibleRemark = Remark where has_visible_char(it), "can't be blank or over 8,000 bytes"

// A proposal's id or an account's name, by which a body refers to one. It has a `Name`'s limits.
pub type Reference = Name

// What somebody wrote on a census form, which may be nothing.
pub type Written = Text where it.size <= max_short_text_bytes, "can't be over 200 bytes"

// A written answer in the form that `answer_of` gives it. Answers are only stored and compared in
// this form.
pub type Answer = Text

// Case, spacing and invisible characters are ignored, and so is the way that an apostrophe, a
// hyphen or a full-width form was typed. Accents and punctuation otherwise count, since they can be
// all that tells two languages apart, as with Bare and Baré.
pub fn answer_of(written: Str) -> Answer {
  visible = unicode.split_where(written, is_invisible).join("")
  key = unicode.name_key(unicode.words(visible).join(" "))

  // Making a key can bring out an apostrophe, as from ŉ, so the plain forms come after it. A plain
  // letter can then join an accent that its full-width form couldn't, so the key is made again.
  var plain = ""
  for char in key.chars { plain.push_char(plain_form(char)) }

  if plain == key { key } else { unicode.name_key(plain) }
}

fn plain_form(char: Char) -> Char {
  match ascii_if_full_width(char) {
    '`' | '\u{b4}' | '\u{2bb}' | '\u{2bc}' | '\u{2018}' | '\u{2019}' | '\u{a78b}' | '\u{a78c}' =>
      '\''
    '\u{2010}'..='\u{2015}' | '\u{2212}' => '-'
    other => other
  }
}

fn ascii_if_full_width(char: Char) -> Char {
  if char is '\u{ff01}'..='\u{ff5e}' { Char(u8(Int(char) - 0xff01 + 0x21)) } else { char }
}

pub fn has_visible_char(text: Str) -> Bool {
  text.chars.any(char => not char.is_space() and not is_invisible(char))
}

// A tab or a line break is a control character too, but it parts two words.
fn is_invisible(char: Char) -> Bool {
  unicode.is_default_ignorable(char) or (unicode.category(char) is :control and not char.is_space())
}

expect answer_of("  Te   Reo\u{a0}MĀORI ") == "te reo māori"
expect answer_of("Ma\u{304}ori") == answer_of("Māori")
expect answer_of("Bare") != answer_of("Baré")
expect answer_of(" ") == ""
