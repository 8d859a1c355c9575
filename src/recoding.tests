import ./samples { sample_codebook, sample_tally }

test "each answer lands in its category, or else in the unresolved group" {
  recoded = recode(sample_codebook(), sample_tally())
  expect recoded.counts
    == Map.of_pairs([("zho", 900), ("ron", 70), ("mol", 20), ("sme", 9), ("ton", 40), ("toi", 0)])
  expect recoded.unresolved == Map.of_pairs([("davvisámegiella", 3), ("tonga", 6), ("", 2)])
}

test "an empty list resolves nothing, and an empty table counts nobody" {
  expect recode(Codebook {}, sample_tally()).unresolved == sample_tally()
  expect recode(sample_codebook(), Tally()).counts.values() == [0, 0, 0, 0, 0, 0]
}
