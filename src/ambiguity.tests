import ./samples { definition, sample_codebook }

test "an answer that two categories list is ambiguous, and a category's own name isn't" {
  expect ambiguous_names(sample_codebook())
    == [NameUse { name: "tonga", name_of: [], listed_under: ["toi", "ton"] }]
}

test "so is a name that two categories have, or that is another category's answer" {
  codebook = Codebook.of([
    definition("nde", "Ndebele", "ndebele", []),
    definition("nbl", "NDEBELE", "ndebele", []),
    definition("gla", "Gaelic", "gaelic", ["Scottish Gaelic"]),
    definition("gle", "Irish", "irish", ["Irish", "Gaelic"]),
  ])

  expect ambiguous_names(codebook) == [
    NameUse { name: "gaelic", name_of: ["gla"], listed_under: ["gle"] },
    NameUse { name: "ndebele", name_of: ["nbl", "nde"], listed_under: [] },
  ]
}
