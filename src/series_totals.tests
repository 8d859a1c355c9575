import ./changes { Change, Split }
import ./samples { assign, definition, merge, rename, sample_codebook, sample_tally, split_chinese }

// A series' totals in the sample, and in an edition for each list of changes.
fn sample_totals(codes: List<Code>, editions: [List<Change>]) -> List<Int?> {
  var codebooks: List<Frozen<Codebook>> = [Frozen.of(sample_codebook())]
  for at, made in editions {
    codebooks.push(Frozen.of(changes.revise(codebooks[at].value, made)))
  }

  totals(codebooks, List.filled(codebooks.size, Frozen.of(sample_tally())), Set.of(codes))
}

test "a series adds up its categories, through a renaming or a merge" {
  expect sample_totals(["ron", "sme"], []) == [79]
  expect sample_totals(["ron", "sme"], [[rename("sme", "Northern Sámi")]]) == [79, 79]
  expect sample_totals(["both", "sme"], [[merge("ron", "mol", "both", "romanian")]]) == [99, 99]
}

test "an answer that has joined is counted in every edition, and one that has left in none" {
  expect sample_totals(["sme"], [[], [assign("Davvisámegiella", ["sme"])]]) == [12, 12, 12]
  expect sample_totals(["ron"], [[assign("Moldovan", ["ron"])]]) == [90, 90]
  expect sample_totals(["mol"], [[assign("Moldovan", ["ron"])]]) == [0, 0]
}

test "an unresolved answer is left out, even if only the series' categories list it" {
  expect sample_totals(["toi", "ton"], []) == [40]
  expect sample_totals(["cmn", "yue"], [[split_chinese()]]) == [800, 800]
}

test "a series has no total before a split that it has only some of the parts of" {
  expect sample_totals(["cmn"], [[], [split_chinese()], []]) == [none, none, 500, 500]
  expect sample_totals(["cmn", "sme"], [[split_chinese()]]) == [none, 509]

  mixed: List<List<Change>> = [[split_chinese()], [merge("yue", "ron", "mixed", "cantonese")]]
  expect sample_totals(["mixed"], mixed) == [none, 370, 370]
  expect sample_totals(["mixed", "cmn"], mixed) == [870, 870, 870]
}

test "only the latest such split matters, even if the series' part took every answer" {
  into = [
    definition("old", "Old", "cantonese", ["Cantonese"]),
    definition("new", "New", "cantonese", []),
  ]
  editions: List<List<Change>> = [[split_chinese()], [:split(Split { code: "yue", into })]]
  expect sample_totals(["old"], editions) == [none, none, 300]
  expect sample_totals(["old", "new"], editions) == [none, 300, 300]
  expect sample_totals(["old", "new", "cmn"], editions) == [900, 900, 900]
}

test "a split takes no total from a series with none of its parts, even one that gains an answer" {
  expect sample_totals(["ron"], [[split_chinese()], [assign("Cantonese", ["ron"])]])
    == [370, 370, 370]
}

// These are stored as they were before apostrophes were made plain.
test "each total is from its own table, with an old spelling only if the latest list has that" {
  plain = Codebook.of([definition("quc", "K'iche'", "maya", ["K'iche'"])])
  var both = copy plain
  both.listings["k’iche’"] = ["quc"]
  old_table: Tally = Map.of_pairs([("k’iche’", 45), ("k'iche'", 30)])
  new_table = recoding.tally_of([recoding.Row { answer: "K’iche’", count: 80 }])
  tallies = [old_table, new_table, Tally()].map(tally => Frozen.of(tally))
  for (first, expected) in [(plain, 30), (both, 75)] {
    later = Frozen.of(changes.carried_forward(first))
    expect totals([Frozen.of(first), later, later], tallies, Set.of(["quc"])) == [expected, 80, 0]
  }
}
