import ./changes { Change }
import ./generated { Step }
import ./samples { assign, merge, rename, sample_codebook, split_chinese }

fn amendment(made: [Change]) -> Amendment {
  between(sample_codebook(), changes.amend(sample_codebook(), made))
}

test "a pure renaming recounts nothing, and concerns its community" {
  renaming = amendment([rename("sme", "Northern Sámi")])
  expect renaming.is_pure_renaming() and renaming.communities == Set.of(["sami"])
  expect not amendment([rename("sme", "Northern Sámi"), assign("Davvisámegiella", ["sme"])])
    .is_pure_renaming()
}

test "a split concerns the old community as well as the new ones" {
  split = amendment([split_chinese()])
  expect split.communities == Set.of(["chinese", "mandarin", "cantonese"])
  expect split.recounted == Set.of(["zho"])
}

test "a community is concerned when another takes its name or one of its answers" {
  expect amendment([rename("mol", "Romanian")]).communities == Set.of(["moldovan", "romanian"])
  taken = amendment([assign("Tonga", ["ton"])])
  expect taken.communities == Set.of(["tongan", "batonga"]) and taken.recounted == Set.of(["ton"])
}

test "changes that undo each other amend nothing" {
  expect amendment([rename("sme", "Sámi"), rename("sme", "Lappish"), assign("sami", ["sme"])])
    .is_empty()
}

test "amendments overlap if they share a category, a new code or a name" {
  split = amendment([split_chinese()])
  expect not split.overlaps(amendment([rename("sme", "Sámi")]))
  expect split.overlaps(amendment([assign("Hakka", ["zho"])]))
  expect split.overlaps(amendment([merge("ron", "mol", "cmn", "romanian")]))
  expect amendment([rename("ron", "Daco")]).overlaps(amendment([rename("mol", "DACO")]))
  expect amendment([assign("Vlach", ["ron"])]).overlaps(amendment([assign("Vlach", ["mol"])]))
}

test "a renaming keeps the retired codes, and doesn't make a split's part look new again" {
  base = adopt(sample_codebook(), [Frozen.of(amendment([split_chinese()]))])
  renaming = between(base, changes.amend(base, [rename("cmn", "Putonghua")]))
  next = adopt(base, [Frozen.of(renaming)])
  expect next.categories["cmn"].origins == ["cmn"] and next.categories["yue"].origins == ["yue"]
  expect next.retired == Set.of(["zho"]) and next.listings == base.listings
}

test "amendments that do not overlap do the same together as apart, in either order" (
  earlier: List<List<Step>>,
  first: List<Step>,
  second: List<Step>,
) {
  base = generated.codebook_after(earlier)
  (left, right) =
    (generated.changes_for(first, base, "x"), generated.changes_for(second, base, "y"))
  both = [left, right].map(made => Frozen.of(between(base, changes.amend(base, made))))
  expect adopt(base, both[..1]) == changes.amend(base, left)
  expect (first_overlap(both) == 1) == both[0].overlaps(both[1].value)
  if both[0].overlaps(both[1].value) { return }

  expect adopt(base, both) == adopt(base, both.reversed())
  together = between(base, adopt(base, both))
  expect together.recounted == both[0].recounted.union(both[1].recounted)
  expect together.communities == both[0].communities.union(both[1].communities)
  for amendment in both {
    alone = adopt(base, [amendment])
    for answer in amendment.names {
      expect adopt(base, both).listing(answer) == alone.listing(answer)
    }
  }
}
