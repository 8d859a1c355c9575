import ./changes { Change, Split }
import ./generated { Step }
import ./samples {
  assign, definition, edition_with, merge, rename, sample_codebook, sample_editions, sample_tally,
  split_chinese,
}
import ./comparability

// A category's counts in the sample, and in an edition for each list of changes.
fn counts(code: Code, editions: [List<Change>]) -> List<Int?> {
  figures(sample_editions(editions), code).map(figure => figure?.count)
}

fn unresolved_counts(code: Code, editions: [List<Change>]) -> List<Int?> {
  figures(sample_editions(editions), code).map(figure => figure?.unresolved)
}

test "a renamed category keeps its history, and a merged one has the sum of its sources" {
  expect counts("sme", [[rename("sme", "Northern Sámi")]]) == [9, 9]
  expect counts("both", [[merge("ron", "mol", "both", "romanian")], []]) == [90, 90, 90]
  expect counts("both", [[merge("ton", "toi", "both", "tongan")]]) == [46, 46]
}

test "a split's parts have no counts before it, until they're merged again" {
  expect counts("cmn", [[], [split_chinese()], []]) == [none, none, 500, 500]
  expect counts("all", [[split_chinese()], [merge("cmn", "yue", "all", "chinese")]])
    == [900, 900, 900]
}

test "a part that's merged with another category still has no count before the split" {
  mixed = merge("yue", "ron", "mixed", "cantonese")
  expect counts("mixed", [[split_chinese()], [mixed], []]) == [none, 370, 370, 370]
}

test "nor does a part that takes every answer, or one that takes none" {
  parts = [
    definition("old", "Old", "sami", ["Sami", "Lappish"]),
    definition("new", "New", "sami", []),
  ]
  split: Change = :split(Split { code: "sme", into: parts })
  expect counts("old", [[split]]) == [none, 9]
  expect counts("new", [[split]]) == [none, 0]
  expect counts("mixed", [[split], [merge("old", "ron", "mixed", "sami")]]) == [none, 79, 79]
}

test "an answer that moves breaks the history of both categories" {
  expect counts("ron", [[assign("Moldovan", ["ron"])]]) == [none, 90]
  expect counts("mol", [[assign("Moldovan", ["ron"])]]) == [none, 0]
}

test "a figure has the people whose answer no category listed then, or several did" {
  expect unresolved_counts("sme", [[], [assign("Davvisámegiella", ["sme"])]]) == [3, 3, 0]
  expect unresolved_counts("both", [[merge("ton", "toi", "both", "tongan")]]) == [6, 0]
  expect unresolved_counts("all", [[split_chinese()], [merge("cmn", "yue", "all", "chinese")]])
    == [0, 100, 0]

  // "Tonga" is still unresolved, so it's no part of Tongan's count.
  expect unresolved_counts("ton", [[]]) == [0, 0]
}

test "each edition's count comes from its own table" {
  base = sample_codebook()
  next = changes.amend(base, [assign("Vlach", ["ron"])])
  later: Tally = Map.of_pairs([("romanian", 5), ("vlach", 2), ("moldovan", 30)])
  found = figures([edition_with(base, sample_tally()), edition_with(next, later)], "ron")
  expect found.map(figure => figure?.count) == [70, 7]

  swapped = figures([edition_with(base, later), edition_with(next, sample_tally())], "ron")
  expect swapped.map(figure => figure?.unresolved) == [2, 0]
}

// These are stored as they were before apostrophes were made plain.
test "an old spelling keeps its count, and new tables match once the plain one is assigned" {
  var stored = Codebook.of([definition("quc", "K’iche’", "maya", [])])
  stored.listings["k’iche’"] = ["quc"]
  old_table: Tally = Map.of_pairs([("k’iche’", 45), ("k'iche'", 30)])
  new_table = recoding.tally_of([recoding.Row { answer: "K’iche’", count: 80 }])
  expect recoding.recode(stored, old_table).counts["quc"] == 45
  expect recoding.recode(stored, new_table).counts["quc"] == 0

  assigned = changes.amend(stored, [assign("K’iche’", ["quc"])])
  expect figures([edition_with(stored, old_table), edition_with(assigned, new_table)], "quc") == [
    Figure { categories: ["quc"], unresolved: 30, count: 75 },
    Figure { categories: ["quc"], unresolved: 0, count: 80 },
  ]
}

test "a category has a figure just when it's alone in its comparable group" (
  steps: List<List<Step>>,
) {
  codebooks = generated.codebooks_for(steps)
  editions = codebooks.map(codebook => edition_with(codebook.value, generated.tally()))
  latest = codebooks[codebooks.size - 1].value
  for from, codebook in codebooks {
    recoded = recoding.recode(codebook.value, generated.tally())
    for group in comparability.groups(codebooks[from..]) {
      codes = group.categories[group.categories.size - 1]
      is_alone = codes.size == 1
        and group.unresolved_answers.all(answer => latest.category_of(answer) is not none)
      expected: Figure? = if is_alone {
        Figure {
          categories: group.categories[0],
          unresolved: group.unresolved_count(recoded),
          count: group.count(0, recoded),
        }
      } else {
        none
      }

      for code in codes { expect figures(editions, code)[from] == expected }
    }
  }
}
