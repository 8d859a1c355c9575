import ./changes { Change }
import ./generated { Step }
import ./history
import ./samples {
  assign, edition_with, merge, rename, sample_codebook, sample_tally, split_chinese,
}

fn impact_on(base: Codebook, made: [Change], tally: Tally) -> Impact {
  assess(Frozen.of(base), Frozen.of(amendments.between(base, changes.amend(base, made))), tally)
}

fn impact(made: [Change]) -> Impact { impact_on(sample_codebook(), made, sample_tally()) }

test "a split shows where each answer goes, and that its parts have no history" {
  split = impact([split_chinese()])
  expect split.moves == [
    Move { answer: "cantonese", count: 300, from: "zho", to: "yue", listed_under: ["yue"] },
    Move { answer: "chinese", count: 100, from: "zho", to: none, listed_under: ["cmn", "yue"] },
    Move { answer: "mandarin", count: 500, from: "zho", to: "cmn", listed_under: ["cmn"] },
  ]

  expect split.comparable_groups == [
    ChangedGroup {
      before: Side { categories: ["zho"], unresolved_answers: [] },
      after: Side { categories: ["cmn", "yue"], unresolved_answers: ["chinese"] },
      count: 900,
    },
  ]

  expect split.lost_comparisons
    == LostComparisons { discontinued: [], without_history: ["cmn", "yue"] }
  expect split.ambiguous_names.map(use => use.name) == ["chinese"]
  expect split.before == Totals { in_categories: 1039, unresolved: 11, total: 1050 }
  expect split.after == Totals { in_categories: 939, unresolved: 111, total: 1050 }
}

test "a merge ends its sources' own comparisons" {
  expect impact([merge("ron", "mol", "both", "romanian")]).lost_comparisons
    == LostComparisons { discontinued: ["mol", "ron"], without_history: [] }
}

test "an answer that nobody gave still breaks a comparison when it moves" {
  moved = impact([assign("Chitonga", ["ton"])])
  expect moved.moves.map(move => move.count) == [0]
  expect moved.lost_comparisons
    == LostComparisons { discontinued: ["toi", "ton"], without_history: ["toi", "ton"] }
}

test "any renaming moves nothing and loses nothing" (
  earlier: List<List<Step>>,
  names: List<(generated.Pick, generated.Word)>,
) {
  base = generated.codebook_after(earlier)
  made = generated.changes_for(names.map(((pick, word)) => Step.rename(pick, word)), base, "x")
  renamed = impact_on(base, made, generated.tally())
  expect renamed.moves.is_empty() and renamed.comparable_groups.is_empty()
  expect renamed.lost_comparisons == LostComparisons { discontinued: [], without_history: [] }
}

test "the report foretells the counts and the histories of the next edition" (
  earlier: List<List<Step>>,
  steps: List<Step>,
) {
  (base, tally) = (generated.codebook_after(earlier), generated.tally())
  made = generated.changes_for(steps, base, "x")
  (report, amended) = (impact_on(base, made, tally), changes.amend(base, made))
  expect report.before.total == 111_111 and report.after.total == 111_111

  old_counts = recoding.recode(base, tally).counts
  for code, count in recoding.recode(amended, tally).counts {
    gained = report.moves.filter(move => move.to == code).sum(move => move.count)
    lost = report.moves.filter(move => move.from == code).sum(move => move.count)
    expect count == (old_counts.get(code) else 0) + gained - lost

    figures = history.figures([edition_with(base, tally), edition_with(amended, tally)], code)
    expect (figures[0] is none) == report.lost_comparisons.without_history.has(code)
  }

  // These decide whose series are affected.
  expect amendments.between(base, amended).recounted
    == Set.of(report.comparable_groups.flat_map(group => group.before.categories))
}

// The generated counts show just which answers are in a sum, so equal sums have the same answers.
test "an old category is discontinued unless the new edition's figures give its count" (
  earlier: List<List<Step>>,
  steps: List<Step>,
) {
  (base, tally) = (generated.codebook_after(earlier), generated.tally())
  made = generated.changes_for(steps, base, "x")
  amended = changes.amend(base, made)
  (before, after) = (recoding.recode(base, tally), recoding.recode(amended, tally))
  discontinued = before.counts.keys().sorted().filter(code => {
    heirs = amended.categories.filter((_, category) => category.origins.has(code))
    left_over = after.unresolved.filter((answer, _) => base.category_of(answer) == code)
    heirs.any((_, heir) => heir.origins != [code])
      or heirs.keys().sum(heir => after.counts[heir]) + left_over.values().sum()
        != before.counts[code]
  })

  expect impact_on(base, made, tally).lost_comparisons.discontinued == discontinued
}
