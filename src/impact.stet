// What reviewers are shown: which written answers move, and which comparisons would be lost.
part proofs/impact

import json { Json }
import ./ambiguity { NameUse }
import ./amendments { Amendment }
import ./codebook { Codebook }
import ./comparability { Group }
import ./names { Answer, Code }
import ./partition { Item, Partition }
import ./recoding { Recoded, Tally, Totals }

// `from` or `to` is none where the answer is unresolved. `listed_under` is about the new list.
pub data Move { answer: Answer, count: Int, from: Code?, to: Code?, listed_under: List<Code> }
pub Move is Json { writes_null = true }

// What has to be added up in one edition, to get a group's count.
pub data Side { categories: List<Code>, unresolved_answers: List<Answer> }
pub data ChangedGroup { before: Side, after: Side, count: Int }

// `discontinued` are old categories whose count can't be worked out from the new edition's, and
// `without_history` are categories of the new edition whose count can't be from the old one's.
pub data LostComparisons { discontinued: List<Code>, without_history: List<Code> }

pub data Impact is Json {
  before: Totals,
  after: Totals,
  moves: List<Move>,
  comparable_groups: List<ChangedGroup>,
  lost_comparisons: LostComparisons,
  ambiguous_names: List<NameUse>,  // just those that the proposal makes or changes
}

// Whether an old category's count can be had from the new edition: all that came from it came from
// it alone, counts none but its answers, and with the unresolved group has all of those.
spec fn is_continued(base: Codebook, amended: Codebook, code: Code) -> Bool {
  (every _, category in amended.categories {
    if category.origins.has(code) {
      every origin in category.origins { origin == code }
    }
  })
    and every answer, codes in amended.listings {
      codes.size != 1 or amended.came_from(codes[0], code) == base.counts_in(answer, code)
    }
}

// Whether a new category's count can be had from the old edition: nothing else came from its
// origins, which counted none but its answers, and with the unresolved group had all of those.
spec fn has_history(base: Codebook, amended: Codebook, code: Code) -> Bool {
  (every other, category in amended.categories {
    other == code or every origin in category.origins { not amended.came_from(code, origin) }
  })
    and every answer, codes in base.listings {
      codes.size != 1 or amended.came_from(code, codes[0]) == amended.counts_in(answer, code)
    }
}

spec fn LostComparisons.are_between(self, base: Codebook, amended: Codebook) -> Bool {
  every code: Code {
    @discontinued.has(code) == (base.categories.has(code) and not is_continued(base, amended, code))
      and @without_history.has(code)
        == (amended.categories.has(code) and not has_history(base, amended, code))
  }
}

spec fn can_be_amended_to(base: Codebook, amended: Codebook) -> Bool {
  base.is_sound() and amended.is_sound() and amended.follows(base) and amended.succeeds_all_of(base)
}

// By src/validity.stet, a stored proposal's amendment fits the codebook that it amends, which is
// sound.
pub fn assess(base: Frozen<Codebook>, amendment: Frozen<Amendment>, tally: Tally) -> Impact {
  claim result.before.total == tally.values().sum() and result.after.total == result.before.total

  // The report has every move and every lost comparison of the list that adopting it would give.
  claim if base.is_sound()
      and amendment.fits(base.value)
      and amendments.adopt(base.value, [amendment]) returns amended {
    are_moves(result.moves, base.value, amended)
      and result.lost_comparisons.are_between(base.value, amended)
  }

  // A renaming moves no answer and loses no comparison.
  claim if base.is_sound() and amendment.fits(base.value) and amendment.only_renames(base.value) {
    result.moves.is_empty()
      and result.lost_comparisons.discontinued.is_empty()
      and result.lost_comparisons.without_history.is_empty()
  }

  amended = Frozen.of(amendments.adopt(base.value, [amendment]) catch _ {
    panic("its size was checked when it was submitted")
  })

  recoded = recoding.recode(base.value, tally)
  groups = comparability.groups([base, amended])
  moved = moves(base.value, amended.value, tally)
  lost = lost_comparisons(groups, base, amended)
  prove if base.is_sound() and amendment.fits(base.value) {
    can_be_amended_to(base.value, amended.value)
  } by {
    amendments.adopting_together(base.value, [amendment], amended.value)
  }

  prove if base.is_sound() and amendment.fits(base.value) and amendment.only_renames(base.value) {
    moved.is_empty() and lost.discontinued.is_empty() and lost.without_history.is_empty()
  } by {
    amendments.adopting_renamings(base.value, [amendment], amended.value)
    a_renaming_loses_nothing(base.value, amended.value, moved, lost)
  }

  Impact {
    before: recoded.totals(),
    after: recoding.recode(amended.value, tally).totals(),
    moves: moved,
    comparable_groups: changed_groups(groups, base.value, amended.value, recoded),
    lost_comparisons: lost,
    ambiguous_names: ambiguity.ambiguous_names(amended.value)
      .filter(use => amendment.names.has(use.name)),
  }
}

fn changed_groups(
  groups: [Group],
  base: Codebook,
  amended: Codebook,
  recoded: Recoded,
) -> List<ChangedGroup> {
  groups.filter_map(group => {
    (before, after) = (side_of(group, 0, base), side_of(group, 1, amended))
    if before == after and is_one_category(group, 0, base) { return none }
    ChangedGroup { before, after, count: group.count(0, recoded) }
  })
}

fn side_of(group: Group, edition: Size, codebook: Codebook) -> Side {
  Side {
    categories: group.categories[edition],
    unresolved_answers: group.unresolved_answers.filter(answer => codebook.is_unresolved(answer)),
  }
}

fn is_one_category(group: Group, edition: Size, codebook: Codebook) -> Bool {
  claim result == is_alone(group, edition, codebook)

  group.categories[edition].size == 1
    and not group.unresolved_answers.any(answer => codebook.is_unresolved(answer))
}

fn lost_comparisons(
  groups: [Group],
  base: Frozen<Codebook>,
  amended: Frozen<Codebook>,
) -> LostComparisons {
  proved require any numbers: Partition {
    comparability.is_smallest([base, amended], numbers)
      and comparability.are_listed(groups, [base, amended], numbers)
  }

  claim if can_be_amended_to(base.value, amended.value) {
    result.are_between(base.value, amended.value)
  }

  lost = LostComparisons {
    discontinued: lost_categories(groups, 0, base.value),
    without_history: lost_categories(groups, 1, amended.value),
  }

  prove every numbers: Partition {
    every labels: List<Size> {
      if can_be_amended_to(base.value, amended.value)
          and comparability.is_smallest([base, amended], numbers)
          and comparability.have_labels(groups, labels, [base, amended], numbers) {
        lost.are_between(base.value, amended.value)
      }
    }
  } by {
    the_groups_show_what_is_lost(groups, labels, base, amended, numbers, lost)
  }

  lost
}

// The other edition only gives the whole group's count, which is no use to a part of it.
fn lost_categories(groups: [Group], edition: Size, codebook: Codebook) -> List<Code> {
  claim every code: Code { result.has(code) == is_lost(groups, edition, codebook, code) }

  var lost = List<Code>()
  for group in groups {
    if not is_one_category(group, edition, codebook) { lost.extend(group.categories[edition]) }
  }

  lost.sorted()
}

spec fn are_moves(listed: [Move], base: Codebook, amended: Codebook) -> Bool {
  (every answer: Answer {
    listed.any(move => move.answer == answer)
      == (base.category_of(answer) != amended.category_of(answer))
  })
    and every move in listed {
      move.from == base.category_of(move.answer) and move.to == amended.category_of(move.answer)
    }
}

// An answer that nobody in the table gave is listed too, with a count of 0.
fn moves(base: Codebook, amended: Codebook, tally: Tally) -> List<Move> {
  claim are_moves(result, base, amended)

  amendments.moved_answers(base, amended).keys().sorted().map(answer => Move {
    answer,
    count: tally.get(answer) else 0,
    from: base.category_of(answer),
    to: amended.category_of(answer),
    listed_under: amended.listing(answer),
  })
}
