// Every claim about names and answers takes `answer_of`'s word for which spellings are the same, so
// these tests are all that check it.
import ./changes { Split }
import ./codebook { Codebook }
import ./samples { assign, definition, merge, rename, sample_codebook }

const unseen: List<Text> = [
  "\u{200e}",  // direction marks
  "\u{200f}",
  "\u{61c}",
  "\u{202b}",
  "\u{2069}",
  "\u{200c}",  // joiners
  "\u{200d}",
  "\u{2060}",
  "\u{34f}",
  "\u{0}",  // control characters
  "\u{1a}",
  "\u{7f}",
  "\u{9d}",
  "\u{200b}",   // a zero-width space
  "\u{feff}",   // a byte order mark
  "\u{ad}",     // a soft hyphen
  "\u{fe0f}",   // a variation selector
  "\u{3164}",   // a filler
  "\u{e0001}",  // a tag
]

const spaces: List<Text> = [" ", "\t", "\n", "\u{a0}", "\u{3000}"]

const apostrophes: List<Text> = [
  "\u{60}",
  "\u{b4}",
  "\u{2bb}",
  "\u{2bc}",
  "\u{2018}",
  "\u{2019}",
  "\u{a78b}",
  "\u{a78c}",
  // the full-width forms of U+0027 and U+0060
  "\u{ff07}",
  "\u{ff40}",
  // the same characters as U+0060 and U+00B4, by Unicode's rules
  "\u{1fef}",
  "\u{1ffd}",
]

const hyphens: List<Text> = [
  "\u{2010}",
  "\u{2011}",
  "\u{2012}",
  "\u{2013}",
  "\u{2014}",
  "\u{2015}",
  "\u{2212}",
  "\u{ff0d}",
]

// Some of these differ by no more than an accent, a mark or a space.
const languages: List<Text> = [
  "Bare", "Baré", "Hawaiian", "Hawaiʻian", "Kung", "ǃKung", "Tai Lü", "TaiLü", "Tiếng Việt",
  "Weißrussisch", "Ελληνικός", "עברית", "ภาษาไทย", "한국어", "K'iche'", "K'iche", "Kiche",
  "Serbo-Croatian", "Serbo Croatian", "SerboCroatian", "Serbo'Croatian", "!Kung", "Afrikaans ŉ",
]

type Pick = Int where 0 <= it < 1_000

// A way of writing a name that doesn't make it another one.
type Respelling =
  | capitals
  | decomposed
  | padded(Pick)
  | respaced(Pick)
  | hidden(Pick, Pick)
  | apostrophe(Pick)
  | hyphen(Pick)
  | full_width

fn widened(text: Str) -> Text {
  var wide = ""
  for char in text.chars {
    code = if char is '!'..='~' { Int(char) + 0xfee0 } else { Int(char) }
    wide.push_char(Char.of(u32(code)) else panic("it's a character"))
  }

  wide
}

fn respelled(name: Str, respellings: [Respelling]) -> Text {
  var text: Text = name
  for respelling in respellings {
    text = match respelling {
      :capitals => unicode.upper(text)
      :decomposed => unicode.nfd(text)
      :padded(pick) => spaces[pick % spaces.size] + text + " "
      :respaced(pick) => text.replace(" ", spaces[pick % spaces.size] + "\t")
      :hidden(pick, place) => {
        start = text.first_bytes(place % (text.size + 1))
        start + unseen[pick % unseen.size] + text[start.size..]
      }
      :apostrophe(pick) => text.replace("'", apostrophes[pick % apostrophes.size])
      :hyphen(pick) => text.replace("-", hyphens[pick % hyphens.size])
      :full_width => widened(text)
    }
  }

  text
}

test "however a name is written, it's the same answer as itself and as no other" (
  respellings: List<Respelling>,
) {
  for name in languages {
    answer = answer_of(respelled(name, respellings))
    expect languages.filter(other => answer_of(other) == answer) == [name]
    expect answer_of(answer) == answer
  }
}

test "apostrophes, hyphens and full-width forms are shown as the plain characters" {
  for apostrophe in apostrophes {
    expect answer_of("K{apostrophe}iche{apostrophe}") == "k'iche'"
  }

  for hyphen in hyphens {
    expect answer_of("Serbo{hyphen}Croatian") == "serbo-croatian"
  }

  for byte in u8(0x21)..=0x7e {
    expect answer_of(widened("{Char(byte)}")) == answer_of("{Char(byte)}")
  }

  expect answer_of("Ｂａｒｅ\u{200d}\u{301}") == "baré"
  expect answer_of("ŉ") == "'n"
}

// The characters that are made plain are all in this range, so their neighbors are too.
test "no other character is made plain" {
  for code in u32(0)..=0xffff {
    char = Char.of(code) else continue
    if is_invisible(char) or char.is_space() or char is 'ŉ' | '\u{ff01}'..='\u{ff5e}' { continue }
    if apostrophes.has("{char}") or hyphens.has("{char}") { continue }

    // With an apostrophe beside it, so that the text has something to be made plain.
    expect answer_of("{char}’") == unicode.name_key("{char}'")
  }
}

test "Turkish capitals and look-alikes from two alphabets stay different" {
  expect answer_of("İNGİLİZCE") != answer_of("İngilizce")
  expect answer_of("\u{410}chi") != answer_of("Achi")
}

test "an answer that's shown can be sent back" (written: Text) {
  expect answer_of(answer_of(written)) == answer_of(written)
}

// Otherwise a category could have no name to show, or count the people who wrote nothing.
test "a list takes no name or answer that looks blank" (respellings: List<Respelling>) {
  blank = Name.of(respelled("", respellings)) else return  // The rest never get past the request.
  (base, other) = (sample_codebook(), definition("b", "B", "sami", []))
  for made in [definition("a", blank, "sami", []), definition("a", "A", "sami", [blank])] {
    expect Codebook.of([made]) fails _
    expect changes.amend(base, [:split(Split { code: "sme", into: [other, made] })]) fails _
  }

  into = changes.Merged { code: "a", name: blank, community: "romanian" }
  expect changes.amend(base, [:merge(changes.Merge { codes: ["ron", "mol"], into })]) fails _
  expect changes.amend(base, [rename("sme", blank)]) fails _
  expect changes.amend(base, [assign(blank, ["sme"])]) fails _
}

test "a text is blank just when it's matched as nothing" (
  text: Text,
  respellings: List<Respelling>,
) {
  for tried in [text, respelled("", respellings), respelled("a", respellings)] {
    expect has_visible_char(tried) != answer_of(tried).is_empty()
  }
}
