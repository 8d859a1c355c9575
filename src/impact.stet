// What reviewers are shown: which written answers move, and which comparisons would be lost.
import json { Json }
import ./ambiguity { NameUse }
import ./amendments { Amendment }
import ./codebook { Codebook }
import ./comparability { Group }
import ./names { Answer, Code }
import ./recoding { Recoded, Tally }

// `from` or `to` is none where the answer is unresolved. `listed_under` is about the new list.
pub data Move { answer: Answer, count: Int, from: Code?, to: Code?, listed_under: List<Code> }
pub Move is Json { writes_null = true }

// What has to be added up in one edition, to get a group's count.
pub data Side { categories: List<Code>, unresolved_answers: List<Answer> }
pub data ChangedGroup { before: Side, after: Side, count: Int }

// `discontinued` are old categories whose count can't be worked out from the new edition's, and
// `without_history` are categories of the new edition whose count can't be from the old one's.
pub data LostComparisons { discontinued: List<Code>, without_history: List<Code> }

pub data Totals { in_categories: Int, unresolved: Int, total: Int }

pub data Impact is Json {
  before: Totals,
  after: Totals,
  moves: List<Move>,
  comparable_groups: List<ChangedGroup>,
  lost_comparisons: LostComparisons,
  ambiguous_names: List<NameUse>,  // just those that the proposal makes or changes
}

pub fn assess(base: Frozen<Codebook>, amendment: Frozen<Amendment>, tally: Tally) -> Impact {
  revised = Frozen.of(amendments.adopt(base.value, [amendment]) catch _ {
    panic("its size was checked when it was submitted")
  })

  recoded = recoding.recode(base.value, tally)
  groups = comparability.groups([base, revised]).filter_map(group => {
    (before, after) = (side_of(group, 0, base.value), side_of(group, 1, revised.value))
    if before == after and before.is_one_category() { return none }
    ChangedGroup { before, after, count: group.count(0, recoded) }
  })

  Impact {
    before: totals_of(recoded),
    after: totals_of(recoding.recode(revised.value, tally)),
    moves: moves(base.value, revised.value, tally),
    comparable_groups: groups,
    lost_comparisons: LostComparisons {
      discontinued: groups.flat_map(group => group.before.lost_categories()).sorted(),
      without_history: groups.flat_map(group => group.after.lost_categories()).sorted(),
    },
    ambiguous_names: ambiguity.ambiguous_names(revised.value)
      .filter(use => amendment.names.has(use.name)),
  }
}

fn side_of(group: Group, edition: Size, codebook: Codebook) -> Side {
  Side {
    categories: group.categories[edition],
    unresolved_answers: group.unresolved_answers.filter(
      answer => codebook.category_of(answer) is none
    ),
  }
}

fn Side.is_one_category(self) -> Bool { @categories.size == 1 and @unresolved_answers.is_empty() }

// The other edition only gives the whole group's count, which is no use to a part of it.
fn Side.lost_categories(self) -> List<Code> {
  if @is_one_category() { [] } else { @categories }
}

fn totals_of(recoded: Recoded) -> Totals {
  (in_categories, unresolved) = (recoded.counts.values().sum(), recoded.unresolved.values().sum())
  Totals { in_categories, unresolved, total: in_categories + unresolved }
}

// An answer that nobody in the table gave is listed too, with a count of 0.
fn moves(base: Codebook, revised: Codebook, tally: Tally) -> List<Move> {
  amendments.moved_answers(base, revised).keys().sorted().map(answer => Move {
    answer,
    count: tally.get(answer) else 0,
    from: base.category_of(answer),
    to: revised.category_of(answer),
    listed_under: revised.listing(answer),
  })
}
