// Every claim about names and answers takes `answer_of`'s word for which spellings are the same, so
// these tests are all that check it.
import ./changes { Split }
import ./codebook { Codebook }
import ./samples { assign, definition, merge, rename, sample_codebook }

const unseen: List<Text> = [
  "\u{200e}",  // direction marks
  "\u{200f}",
  "\u{61c}",
  "\u{202b}",
  "\u{2069}",
  "\u{200c}",  // joiners
  "\u{200d}",
  "\u{2060}",
  "\u{34f}",
  "\u{0}",  // control characters
  "\u{1a}",
  "\u{7f}",
  "\u{9d}",
  "\u{200b}",   // a zero-width space
  "\u{feff}",   // a byte order mark
  "\u{ad}",     // a soft hyphen
  "\u{fe0f}",   // a variation selector
  "\u{3164}",   // a filler
  "\u{e0001}",  // a tag
]

const spaces: List<Text> = [" ", "\t", "\n", "\u{a0}", "\u{3000}"]

// Some of these differ by no more than an accent, a mark or a space.
const languages: List<Text> = [
  "Bare", "Baré", "Hawaiian", "Hawaiʻian", "Kung", "ǃKung", "Tai Lü", "TaiLü", "Tiếng Việt",
  "Weißrussisch", "Ελληνικός", "עברית", "ภาษาไทย", "한국어",
]

type Pick = Int where 0 <= it < 1_000

// A way of writing a name that doesn't make it another one.
type Respelling = capitals | decomposed | padded(Pick) | respaced(Pick) | hidden(Pick, Pick)

fn respelled(name: Str, respellings: [Respelling]) -> Text {
  var text: Text = name
  for respelling in respellings {
    text = match respelling {
      :capitals => unicode.upper(text)
      :decomposed => unicode.nfd(text)
      :padded(pick) => spaces[pick % spaces.size] + text + " "
      :respaced(pick) => text.replace(" ", spaces[pick % spaces.size] + "\t")
      :hidden(pick, place) => {
        start = text.first_bytes(place % (text.size + 1))
        start + unseen[pick % unseen.size] + text[start.size..]
      }
    }
  }

  text
}

test "however a name is written, it's the same answer as itself and as no other" (
  respellings: List<Respelling>,
) {
  for name in languages {
    answer = answer_of(respelled(name, respellings))
    expect languages.filter(other => answer_of(other) == answer) == [name]
  }
}

test "an answer that's shown can be sent back" (written: Text) {
  expect answer_of(answer_of(written)) == answer_of(written)
}

// Otherwise a category could have no name to show, or count the people who wrote nothing.
test "a list takes no name or answer that looks blank" (respellings: List<Respelling>) {
  blank = Name.of(respelled("", respellings)) else return  // The rest never get past the request.
  (base, other) = (sample_codebook(), definition("b", "B", "sami", []))
  for made in [definition("a", blank, "sami", []), definition("a", "A", "sami", [blank])] {
    expect Codebook.of([made]) fails _
    expect changes.revise(base, [:split(Split { code: "sme", into: [other, made] })]) fails _
  }

  into = changes.Merged { code: "a", name: blank, community: "romanian" }
  expect changes.revise(base, [:merge(changes.Merge { codes: ["ron", "mol"], into })]) fails _
  expect changes.revise(base, [rename("sme", blank)]) fails _
  expect changes.revise(base, [assign(blank, ["sme"])]) fails _
}
