import ./changes { Change }
import ./generated { Step, Word }
import ./samples { assign, merge, rename, sample_codebooks, split_chinese }

// The groups across the sample and an edition for each list of changes, apart from those in which
// one category stays as it was.
fn changed_groups(editions: [List<Change>]) -> List<Group> {
  groups(sample_codebooks(editions)).filter(group => {
    not group.unresolved_answers.is_empty()
      or group.categories.any(codes => codes != group.categories[0] or codes.size != 1)
  })
}

test "a renaming leaves each category comparable by itself" {
  expect changed_groups([[rename("sme", "Northern Sámi")]]).is_empty()
}

test "a split's parts are only comparable together, with the answers that they can't share out" {
  expect changed_groups([[split_chinese()]])
    == [Group { categories: [["zho"], ["cmn", "yue"]], unresolved_answers: ["chinese"] }]
}

test "unresolved answers don't tie separate changes together" {
  expect changed_groups([
    [assign("Davvisámegiella", ["sme"]), merge("ton", "toi", "both", "tongan")],
  ])
    == [
      Group { categories: [["sme"], ["sme"]], unresolved_answers: ["davvisámegiella"] },
      Group { categories: [["toi", "ton"], ["both"]], unresolved_answers: ["tonga"] },
    ]
}

test "a group grows along a chain of editions, even through the unresolved group" {
  expect changed_groups([[assign("Moldovan", [])], [assign("Moldovan", ["ron"])]])
    == [Group { categories: List.filled(3, ["mol", "ron"]), unresolved_answers: ["moldovan"] }]
}

// Grows a group from one category until nothing more has to be in it.
fn slow_group(codebooks: [Frozen<Codebook>], first: Code) -> Set<Code> {
  var together = List<List<Code>>()
  for word in Word.all {
    listings = codebooks.filter_map(codebook => codebook.listings.get(word.name))
    together.push(listings.filter(codes => codes.size == 1).map(codes => codes[0]))
  }

  for codebook in codebooks[1..] {
    for code, category in codebook.categories { together.push(category.origins + [code]) }
  }

  var group = Set.of([first])
  loop {
    size = group.size
    for codes in together {
      if codes.any(code => group.has(code)) { group.extend(codes) }
    }

    if group.size == size { return group }
  }
}

test "the groups match a slow model, and count the same people in every edition" (
  editions: List<List<Step>>,
  skip: Bool,
) {
  all = generated.codebooks_for(editions)
  codebooks = if skip and all.size > 1 { all[1..] } else { all[..] }
  found = groups(codebooks)
  for edition, codebook in codebooks {
    expect found.flat_map(group => group.categories[edition]).sorted()
      == codebook.categories.keys().sorted()
  }

  recoded = codebooks.map(codebook => recoding.recode(codebook.value, generated.tally()))
  for group in found {
    expect Set.of(group.categories.flat_map(codes => codes))
      == slow_group(codebooks, group.categories[0][0])
    for edition, counts in recoded {
      expect group.count(edition, counts) == group.count(0, recoded[0])
    }
  }
}
