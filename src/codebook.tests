import ./samples { definition, sample_codebook }

test "an answer belongs to a category only if no other lists it" {
  codebook = sample_codebook()
  expect codebook.category_of("mandarin") == "zho"
  expect codebook.category_of("tonga") is none and codebook.listing("tonga") == ["toi", "ton"]
  expect codebook.category_of("klingon") is none and codebook.listing("klingon").is_empty()
}

test "an answer that one category lists twice isn't ambiguous" {
  codebook = Codebook.of([definition("fra", "French", "french", ["French", "FRENCH "])])
  expect codebook.category_of("french") == "fra"
}

test "two categories can't have one code" {
  french = definition("fra", "French", "french", [])
  expect Codebook.of([french, french]) fails :code_taken("fra")
}

test "a list may be as large as its limits, and no larger" {
  categories = List.filled_by(max_categories + 1, n => definition("c{n}", "Language", "all", []))
  expect Codebook.of(categories[1..]).categories.size == max_categories
  expect Codebook.of(categories) fails :list_too_large

  full = definition("all", "All", "all", List.filled_by(max_listed_answers, n => "{n}"))
  expect Codebook.of([full]).listings.size == max_listed_answers
  expect Codebook.of([full, definition("one", "One", "all", ["0"])]) fails :list_too_large
}

// U+0958 has three bytes, and is matched as six.
test "an answer may have 200 bytes once it's matched, and a name may have more" {
  (fits, over) = ("\u{958}".repeat(33) + "ab", "\u{958}".repeat(33) + "abc")
  expect Codebook.of([definition("hin", over, "hindi", [fits])]).listings.key_at(0).size == 200
  expect Codebook.of([definition("hin", "Hindi", "hindi", [over])]) fails :answer_too_long
}
