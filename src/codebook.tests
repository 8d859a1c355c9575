import ./samples { definition, sample_codebook }

test "an answer belongs to a category only if no other lists it" {
  codebook = sample_codebook()
  expect codebook.category_of("mandarin") == "zho"
  expect codebook.category_of("tonga") is none and codebook.listing("tonga") == ["toi", "ton"]
  expect codebook.category_of("klingon") is none and codebook.listing("klingon").is_empty()
}

test "an answer that one category lists twice isn't ambiguous" {
  codebook = Codebook.of([definition("fra", "French", "french", ["French", "FRENCH "])])
  expect codebook.category_of("french") == "fra"
}

test "two categories can't have one code" {
  french = definition("fra", "French", "french", [])
  expect Codebook.of([french, french]) fails :code_taken("fra")
}
