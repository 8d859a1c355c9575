// A small made-up census, which many of the tests start from.
import ./changes { Assign, Change, Merge, Merged, Rename, Split }
import ./codebook { Codebook, Definition }
import ./names { Code, Name }
import ./recoding { Row, Tally }
import ./results { Results }

pub fn definition(code: Code, name: Name, community: Code, answers: List<Name>) -> Definition {
  Definition { code, name, community, answers }
}

// Two unrelated languages are both called Tonga.
pub fn definitions() -> List<Definition> {
  [
    definition("zho", "Chinese", "chinese", ["Chinese", "Mandarin", "Cantonese"]),
    definition("ron", "Romanian", "romanian", ["Romanian"]),
    definition("mol", "Moldovan", "moldovan", ["Moldovan"]),
    definition("sme", "Lappish", "sami", ["Lappish", "Sami"]),
    definition("ton", "Tongan", "tongan", ["Tongan", "Tonga"]),
    definition("toi", "Chitonga", "batonga", ["Chitonga", "Tonga"]),
  ]
}

pub fn rows() -> List<Row> {
  [
    Row { answer: "Chinese", count: 100 },
    Row { answer: "Mandarin", count: 400 },
    Row { answer: " MANDARIN", count: 100 },
    Row { answer: "Cantonese", count: 300 },
    Row { answer: "Romanian", count: 70 },
    Row { answer: "Moldovan", count: 20 },
    Row { answer: "Lappish", count: 1 },
    Row { answer: "Sami", count: 8 },
    Row { answer: "Davvisámegiella", count: 3 },
    Row { answer: "Tongan", count: 40 },
    Row { answer: "Tonga", count: 6 },
    Row { answer: "", count: 2 },
  ]
}

pub fn sample_codebook() -> Codebook { Codebook.of(definitions()) }
pub fn sample_tally() -> Tally { recoding.tally_of(rows()) }

// The sample's list, and then one more edition's for each list of changes.
pub fn sample_codebooks(editions: [List<Change>]) -> List<Frozen<Codebook>> {
  var codebooks: List<Frozen<Codebook>> = [Frozen.of(sample_codebook())]
  for at, made in editions {
    codebooks.push(Frozen.of(changes.amend(codebooks[at].value, made)))
  }

  codebooks
}

// An edition with this list and this table.
pub fn edition_with(codebook: Codebook, tally: Tally) -> Results {
  Results { codebook: Frozen.of(codebook), tally: Frozen.of(tally), counts_from: 1, release: 0 }
}

// An edition for each of `sample_codebooks`, with the sample's table.
pub fn sample_editions(editions: [List<Change>]) -> List<Results> {
  sample_codebooks(editions).map(codebook => edition_with(codebook.value, sample_tally()))
}

pub fn rename(code: Code, name: Name) -> Change { :rename(Rename { code, name }) }
pub fn assign(answer: Name, to: List<Code>) -> Change { :assign(Assign { answer, to }) }

// Somebody who just wrote "Chinese" could mean either part.
pub fn split_chinese() -> Change {
  :split(Split {
    code: "zho",
    into: [
      definition("cmn", "Mandarin", "mandarin", ["Mandarin", "Chinese"]),
      definition("yue", "Cantonese", "cantonese", ["Cantonese", "Chinese"]),
    ],
  })
}

// Neither part lists "Tonga", so afterward only Tongan does.
pub fn split_chitonga() -> Change {
  :split(Split {
    code: "toi",
    into: [
      definition("plateau", "Plateau Tonga", "batonga", ["Chitonga"]),
      definition("valley", "Valley Tonga", "batonga", []),
    ],
  })
}

pub fn merge(first: Code, second: Code, code: Code, community: Code) -> Change {
  :merge(Merge {
    codes: [first, second],
    into: Merged { code, name: "{first} and {second}", community },
  })
}
