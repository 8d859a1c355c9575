import ./samples { sample_codebook, sample_tally }

test "a report has just the categories whose count changed, in order of code" {
  // Chinese keeps its 900 people, Lappish loses all of its own, and Chitonga gains its first.
  corrected: Tally = Map.of_pairs([
    ("mandarin", 900),
    ("romanian", 71),
    ("moldovan", 20),
    ("tongan", 40),
    ("chitonga", 5),
    ("tonga", 2),
  ])

  expect report(sample_codebook(), sample_tally(), corrected) == Report {
    before: Totals { in_categories: 1039, unresolved: 11, total: 1050 },
    after: Totals { in_categories: 1036, unresolved: 2, total: 1038 },
    revisions: [
      Revision { code: "ron", before: 70, after: 71 },
      Revision { code: "sme", before: 9, after: 0 },
      Revision { code: "toi", before: 0, after: 5 },
    ],
  }
}

test "the same table revises nothing, and an empty one revises each category that had people" {
  expect report(sample_codebook(), sample_tally(), sample_tally()).revisions.is_empty()
  expect report(sample_codebook(), sample_tally(), Tally()).revisions.map(it => copy it.code)
    == ["mol", "ron", "sme", "ton", "zho"]
}

// These are stored as they were before apostrophes were made plain.
test "a report shows that a list in an old spelling doesn't match a released table" {
  var stored = Codebook.of([samples.definition("quc", "K’iche’", "maya", [])])
  stored.listings["k’iche’"] = ["quc"]
  released = recoding.tally_of([recoding.Row { answer: "K’iche’", count: 45 }])
  shown = report(stored, Map.of_pairs([("k’iche’", 45)]), released)
  expect shown.revisions == [Revision { code: "quc", before: 45, after: 0 }]
  expect shown.after.unresolved == 45
}
