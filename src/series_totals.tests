import ./changes { Change, Split }
import ./generated { Pick, Step }
import ./samples { assign, definition, edition_with, merge, rename, sample_editions, split_chinese }

// A series' totals in the sample, and in an edition for each list of changes.
fn sample_totals(codes: List<Code>, editions: [List<Change>]) -> List<Int?> {
  totals(sample_editions(editions), Set.of(codes))
}

test "a series adds up its categories, through a renaming or a merge" {
  expect sample_totals(["ron", "sme"], []) == [79]
  expect sample_totals(["ron", "sme"], [[rename("sme", "Northern Sámi")]]) == [79, 79]
  expect sample_totals(["both", "sme"], [[merge("ron", "mol", "both", "romanian")]]) == [99, 99]
}

test "an answer that has joined is counted in every edition, and one that has left in none" {
  expect sample_totals(["sme"], [[], [assign("Davvisámegiella", ["sme"])]]) == [12, 12, 12]
  expect sample_totals(["ron"], [[assign("Moldovan", ["ron"])]]) == [90, 90]
  expect sample_totals(["mol"], [[assign("Moldovan", ["ron"])]]) == [0, 0]
}

test "an unresolved answer is left out, even if only the series' categories list it" {
  expect sample_totals(["toi", "ton"], []) == [40]
  expect sample_totals(["cmn", "yue"], [[split_chinese()]]) == [800, 800]
}

test "a series has no total before a split that it has only some of the parts of" {
  expect sample_totals(["cmn"], [[], [split_chinese()], []]) == [none, none, 500, 500]
  expect sample_totals(["cmn", "sme"], [[split_chinese()]]) == [none, 509]

  mixed: List<List<Change>> = [[split_chinese()], [merge("yue", "ron", "mixed", "cantonese")]]
  expect sample_totals(["mixed"], mixed) == [none, 370, 370]
  expect sample_totals(["mixed", "cmn"], mixed) == [870, 870, 870]
}

test "only the latest such split matters, even if the series' part took every answer" {
  into = [
    definition("old", "Old", "cantonese", ["Cantonese"]),
    definition("new", "New", "cantonese", []),
  ]
  editions: List<List<Change>> = [[split_chinese()], [:split(Split { code: "yue", into })]]
  expect sample_totals(["old"], editions) == [none, none, 300]
  expect sample_totals(["old", "new"], editions) == [none, 300, 300]
  expect sample_totals(["old", "new", "cmn"], editions) == [900, 900, 900]
}

test "a split takes no total from a series with none of its parts, even one that gains an answer" {
  expect sample_totals(["ron"], [[split_chinese()], [assign("Cantonese", ["ron"])]])
    == [370, 370, 370]
}

// These are stored as they were before apostrophes were made plain.
test "each total is from its own table, with an old spelling only if the latest list has that" {
  plain = Codebook.of([definition("quc", "K'iche'", "maya", ["K'iche'"])])
  var both = copy plain
  both.listings["k’iche’"] = ["quc"]
  old_table: Tally = Map.of_pairs([("k’iche’", 45), ("k'iche'", 30)])
  new_table = recoding.tally_of([recoding.Row { answer: "K’iche’", count: 80 }])
  for (first, expected) in [(plain, 30), (both, 75)] {
    later = changes.carried_forward(first)
    editions = [
      edition_with(first, old_table),
      edition_with(later, new_table),
      edition_with(later, Tally()),
    ]
    expect totals(editions, Set.of(["quc"])) == [expected, 80, 0]
  }
}

// Follows one category forward, where the code follows the series back.
fn leads_to_any(later: [Frozen<Codebook>], code: Code, codes: Set<Code>) -> Bool {
  next = later.first() else return codes.has(code)
  next.categories.any((child, category) => {
    category.origins.has(code) and leads_to_any(later[1..], child, codes)
  })
}

// Whether a category of this edition was split into parts of which just some lead to the series.
fn is_partly_taken(codebooks: [Frozen<Codebook>], edition: Int, codes: Set<Code>) -> Bool {
  codebooks[edition].categories.any((code, _) => {
    next = codebooks[edition + 1].categories
    parts = next.keys().filter(child => next[child].origins.has(code))
    0 < parts.count(child => leads_to_any(codebooks[edition + 2..], child, codes)) < parts.size
  })
}

test "totals are a plain model's, and agree with the categories' own histories" (
  steps: List<List<Step>>,
  picks: List<Pick>,
) {
  codebooks = generated.codebooks_for(steps)
  latest = codebooks[steps.size].value
  codes = Set.of(picks.map(pick => latest.categories.keys()[pick % latest.categories.size]))
  editions = List.filled_by(codebooks.size, at => {
    tally = Map.of(generated.tally().entry_list(), row => (row.key, row.value * (at + 1)))
    edition_with(codebooks[at].value, tally)
  })

  histories = codes.keys().map(code => history.figures(editions, code))
  var is_split_off = false
  for edition, total in reverse totals(editions, codes) {
    if edition < steps.size and is_partly_taken(codebooks, edition, codes) { is_split_off = true }

    recoded = recoding.recode(latest, editions[edition].tally.value)
    sum = codes.keys().sum(code => recoded.counts[code])
    expect total == if is_split_off { none } else { sum }

    own_counts = histories.filter_map(figures => figures[edition]?.count)
    if own_counts.size == codes.size { expect total == own_counts.sum() }
  }
}
