// What reviewers are shown: which written answers move, and which comparisons would be lost.
part proofs/impact

import json { Json }
import ./ambiguity { NameUse }
import ./amendments { Amendment }
import ./codebook { Codebook }
import ./comparability { Group }
import ./names { Answer, Code }
import ./partition { Item, Partition }
import ./recoding { Recoded, Tally, Totals }

// `from` or `to` is none where the answer is unresolved. `listed_under` is about the new list.
pub data Move { answer: Answer, count: Int, from: Code?, to: Code?, listed_under: List<Code> }
pub Move is Json { writes_null = true }

// What has to be added up in one edition, to get a group's count.
pub data Side { categories: List<Code>, unresolved_answers: List<Answer> }
pub data ChangedGroup { before: Side, after: Side, count: Int }

// `discontinued` are old categories whose count can't be worked out from the new edition's, and
// `without_history` are categories of the new edition whose count can't be from the old one's.
pub data LostComparisons { discontinued: List<Code>, without_history: List<Code> }

pub data Impact is Json {
  before: Totals,
  after: Totals,
  moves: List<Move>,
  comparable_groups: List<ChangedGroup>,
  lost_comparisons: LostComparisons,
  ambiguous_names: List<NameUse>,  // just those that the proposal makes or changes
}

// Whether an old category's count can be had from the new edition: all that came from it came from
// it alone, counts none but its answers, and with the unresolved group has all of those.
spec fn is_continued(base: Codebook, revised: Codebook, code: Code) -> Bool {
  (every _, category in revised.categories {
    if category.origins.has(code) {
      every origin in category.origins { origin == code }
    }
  })
    and every answer, codes in revised.listings {
      codes.size != 1 or revised.came_from(codes[0], code) == base.counts_in(answer, code)
    }
}

// Whether a new category's count can be had from the old edition: nothing else came from its
// origins, which counted none but its answers, and with the unresolved group had all of those.
spec fn has_history(base: Codebook, revised: Codebook, code: Code) -> Bool {
  (every other, category in revised.categories {
    other == code or every origin in category.origins { not revised.came_from(code, origin) }
  })
    and every answer, codes in base.listings {
      codes.size != 1 or revised.came_from(code, codes[0]) == revised.counts_in(answer, code)
    }
}

spec fn LostComparisons.are_between(self, base: Codebook, revised: Codebook) -> Bool {
  every code: Code {
    @discontinued.has(code) == (base.categories.has(code) and not is_continued(base, revised, code))
      and @without_history.has(code)
        == (revised.categories.has(code) and not has_history(base, revised, code))
  }
}

spec fn is_revision(base: Codebook, revised: Codebook) -> Bool {
  base.is_sound() and revised.is_sound() and revised.follows(base) and revised.succeeds_all_of(base)
}

// By src/validity.stet, a stored proposal's amendment fits the codebook that it amends, which is
// sound.
pub fn assess(base: Frozen<Codebook>, amendment: Frozen<Amendment>, tally: Tally) -> Impact {
  claim result.before.total == tally.values().sum() and result.after.total == result.before.total

  // The report has every move and every lost comparison of the list that adopting it would give.
  claim if base.is_sound()
      and amendment.fits(base.value)
      and amendments.adopt(base.value, [amendment]) returns revised {
    are_moves(result.moves, base.value, revised)
      and result.lost_comparisons.are_between(base.value, revised)
  }

  // A renaming moves no answer and loses no comparison.
  claim if base.is_sound() and amendment.fits(base.value) and amendment.only_renames(base.value) {
    result.moves.is_empty()
      and result.lost_comparisons.discontinued.is_empty()
      and result.lost_comparisons.without_history.is_empty()
  }

  revised = Frozen.of(amendments.adopt(base.value, [amendment]) catch _ {
    panic("its size was checked when it was submitted")
  })

  recoded = recoding.recode(base.value, tally)
  groups = comparability.groups([base, revised])
  moved = moves(base.value, revised.value, tally)
  lost = lost_comparisons(groups, base, revised)
  prove if base.is_sound() and amendment.fits(base.value) {
    is_revision(base.value, revised.value)
  } by {
    amendments.adopting_together(base.value, [amendment], revised.value)
  }

  prove if base.is_sound() and amendment.fits(base.value) and amendment.only_renames(base.value) {
    moved.is_empty() and lost.discontinued.is_empty() and lost.without_history.is_empty()
  } by {
    amendments.adopting_renamings(base.value, [amendment], revised.value)
    a_renaming_loses_nothing(base.value, revised.value, moved, lost)
  }

  Impact {
    before: recoded.totals(),
    after: recoding.recode(revised.value, tally).totals(),
    moves: moved,
    comparable_groups: changed_groups(groups, base.value, revised.value, recoded),
    lost_comparisons: lost,
    ambiguous_names: ambiguity.ambiguous_names(revised.value)
      .filter(use => amendment.names.has(use.name)),
  }
}

fn changed_groups(
  groups: [Group],
  base: Codebook,
  revised: Codebook,
  recoded: Recoded,
) -> List<ChangedGroup> {
  groups.filter_map(group => {
    (before, after) = (side_of(group, 0, base), side_of(group, 1, revised))
    if before == after and is_one_category(group, 0, base) { return none }
    ChangedGroup { before, after, count: group.count(0, recoded) }
  })
}

fn side_of(group: Group, edition: Size, codebook: Codebook) -> Side {
  Side {
    categories: group.categories[edition],
    unresolved_answers: group.unresolved_answers.filter(answer => codebook.is_unresolved(answer)),
  }
}

fn is_one_category(group: Group, edition: Size, codebook: Codebook) -> Bool {
  claim result == is_alone(group, edition, codebook)

  group.categories[edition].size == 1
    and not group.unresolved_answers.any(answer => codebook.is_unresolved(answer))
}

fn lost_comparisons(
  groups: [Group],
  base: Frozen<Codebook>,
  revised: Frozen<Codebook>,
) -> LostComparisons {
  proved require any numbers: Partition {
    comparability.is_smallest([base, revised], numbers)
      and comparability.are_listed(groups, [base, revised], numbers)
  }

  claim if is_revision(base.value, revised.value) { result.are_between(base.value, revised.value) }

  lost = LostComparisons {
    discontinued: lost_categories(groups, 0, base.value),
    without_history: lost_categories(groups, 1, revised.value),
  }

  prove every numbers: Partition {
    every labels: List<Size> {
      if is_revision(base.value, revised.value)
          and comparability.is_smallest([base, revised], numbers)
          and comparability.have_labels(groups, labels, [base, revised], numbers) {
        lost.are_between(base.value, revised.value)
      }
    }
  } by {
    the_groups_show_what_is_lost(groups, labels, base, revised, numbers, lost)
  }

  lost
}

// The other edition only gives the whole group's count, which is no use to a part of it.
fn lost_categories(groups: [Group], edition: Size, codebook: Codebook) -> List<Code> {
  claim every code: Code { result.has(code) == is_lost(groups, edition, codebook, code) }

  var lost = List<Code>()
  for group in groups {
    if not is_one_category(group, edition, codebook) { lost.extend(group.categories[edition]) }
  }

  lost.sorted()
}

spec fn are_moves(listed: [Move], base: Codebook, revised: Codebook) -> Bool {
  (every answer: Answer {
    listed.any(move => move.answer == answer)
      == (base.category_of(answer) != revised.category_of(answer))
  })
    and every move in listed {
      move.from == base.category_of(move.answer) and move.to == revised.category_of(move.answer)
    }
}

// An answer that nobody in the table gave is listed too, with a count of 0.
fn moves(base: Codebook, revised: Codebook, tally: Tally) -> List<Move> {
  claim are_moves(result, base, revised)

  amendments.moved_answers(base, revised).keys().sorted().map(answer => Move {
    answer,
    count: tally.get(answer) else 0,
    from: base.category_of(answer),
    to: revised.category_of(answer),
    listed_under: revised.listing(answer),
  })
}
