import ./samples {
  assign, definition, merge, rename, sample_codebook, split_chinese, split_chitonga,
}

test "a renaming changes just the name" {
  next = amend(sample_codebook(), [rename("sme", "Northern Sámi")])
  expect next.categories["sme"]
    == Category { name: "Northern Sámi", community: "sami", origins: ["sme"] }
  expect next.listings == sample_codebook().listings
}

test "a split hands out the answers, and doesn't guess at one that both parts list" {
  next = amend(sample_codebook(), [split_chinese()])
  expect next.category_of("mandarin") == "cmn" and next.category_of("cantonese") == "yue"
  expect next.category_of("chinese") is none and next.listing("chinese") == ["cmn", "yue"]
  expect next.categories["yue"].origins == ["zho"] and not next.categories.has("zho")
}

test "an answer that no part of a split lists is unresolved, if no other category lists it" {
  parts = [definition("a", "A", "sami", ["Sami"]), definition("b", "B", "sami", [])]
  next = amend(sample_codebook(), [:split(Split { code: "sme", into: parts })])
  expect not next.listings.has("lappish")
}

test "an answer that no part of a split lists stays with the other categories that list it" {
  expect amend(sample_codebook(), [split_chitonga()]).category_of("tonga") == "ton"

  next = amend(sample_codebook(), [assign("Tonga", ["sme", "toi", "ton"]), split_chitonga()])
  expect next.category_of("tonga") is none and next.listing("tonga") == ["sme", "ton"]
}

test "a merge takes every answer, including one that was ambiguous between its sources" {
  next = amend(sample_codebook(), [merge("ton", "toi", "both", "tongan")])
  expect ["tongan", "chitonga", "tonga"].all(answer => next.category_of(answer) == "both")
  expect next.categories["both"].origins == ["toi", "ton"]

  other = amend(sample_codebook(), [merge("ton", "ron", "both", "tongan")])
  expect other.listing("tonga") == ["both", "toi"]
}

test "an answer is assigned to one category, to several or to none" {
  next = amend(sample_codebook(), [
    assign("TONGA", ["ton", "ton"]),
    assign("Moldovan", ["ron", "mol"]),
    assign("Lappish", []),
  ])

  expect next.category_of("tonga") == "ton" and next.listing("moldovan") == ["mol", "ron"]
  expect not next.listings.has("lappish")
}

test "a change has to name a category that's there when its turn comes" {
  base = sample_codebook()
  expect amend(base, [rename("xxx", "X")]) fails :unknown_category("xxx")
  expect amend(base, [merge("ron", "ron", "rom", "romanian")]) fails :unknown_category("ron")
  expect amend(base, [split_chinese(), assign("Hakka", ["zho"])]) fails :unknown_category("zho")
  expect amend(base, [split_chinese(), assign("Hakka", ["yue"])]).category_of("hakka") == "yue"
  expect amend(base, [split_chinese(), merge("cmn", "yue", "all", "chinese")]) fails :just_made(
    "cmn"
  )
}

test "a code is never used twice, even editions after it was retired" {
  base = sample_codebook()
  expect amend(base, [merge("ron", "mol", "ron", "romanian")]) fails :code_taken("ron")
  later = amend(amend(base, [split_chinese()]), [])
  expect amend(later, [merge("cmn", "yue", "zho", "chinese")]) fails :code_taken("zho")
}

test "a list may be up to twice too large until a later split trims it" {
  full: List<Name> = List.filled_by(max_listed_answers, n => "{n}")
  base = Codebook.of([definition("a", "A", "all", []), definition("b", "B", "all", full)])
  (doubling, trimming) = (split_into("a", full), split_into("b", []))
  expect amend(base, [doubling, trimming]).listings.size == max_listed_answers
  expect amend(base, [doubling, assign("One more", ["b"]), trimming]) fails :list_too_large
}

fn split_into(code: Code, answers: List<Name>) -> Change {
  into = [definition("{code}1", "One", "all", answers), definition("{code}2", "Two", "all", [])]
  :split(Split { code, into })
}
