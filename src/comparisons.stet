// Counts each comparable group in each of a run of editions.
import json { Json }
import ./codebook { Codebook }
import ./comparability { Group }
import ./names { Answer, Code }
import ./recoding { Tally }
import ./results { Results }

// `count` includes `unresolved`.
data GroupCount { edition: Int, categories: List<Code>, unresolved: Int, count: Int }
data GroupView { counts: List<GroupCount>, unresolved_answers: List<Answer> }

// `in_no_group` counts the answers that are unresolved in every edition that's compared.
data EditionTotal { edition: Int, counts_from: Int, release: Int, in_no_group: Int, total: Int }
pub data Comparison is Json { editions: List<EditionTotal>, groups: List<GroupView> }

// `first` is the number of the first of these editions.
pub fn across(first: Int, editions: [Results]) -> Comparison {
  // In each edition, the groups and `in_no_group` add up to everyone in its table.
  claim result.editions.size == editions.size
  claim every view in result.groups { view.counts.size == editions.size }
  claim every at, edition in editions {
    result.editions[at].total == edition.tally.values().sum()
      and result.groups.sum(view => count_at(view, at)) + result.editions[at].in_no_group
        == result.editions[at].total
  }

  // Nobody is left out of the groups unless their answer is unresolved in all of the editions.
  claim if comparability.are_sound(codebooks_of(editions)) {
    every at, edition in editions {
      result.editions[at].in_no_group
        == comparability.in_no_group(codebooks_of(editions), edition.tally.value)
    }
  }

  codebooks = editions.map(edition => copy edition.codebook)
  prove identical(codebooks[..], codebooks_of(editions))
  groups = comparability.groups(codebooks)
  var views =
    groups.map(group => GroupView { counts: [], unresolved_answers: group.unresolved_answers })
  var totals = List<EditionTotal>()
  for at, edition in editions {
    // Each edition that's done adds up, and a later one's column leaves it alone.
    invariant every done in 0..at {
      totals[done].total == editions[done].tally.values().sum()
        and views.sum(view => count_at(view, done)) + totals[done].in_no_group == totals[done].total
    }

    counts = group_counts(groups, codebooks, at, edition.tally.value, first + at)
    total = edition.tally.values().sum()
    in_no_group = total - counts.sum(counted => counted.count)
    totals.push(EditionTotal {
      edition: first + at,
      counts_from: edition.counts_from,
      release: edition.release,
      in_no_group,
      total,
    })

    add_column(edit views, counts, at)
  }

  Comparison { editions: totals, groups: views }
}

spec fn codebooks_of(editions: [Results]) -> [Frozen<Codebook>] {
  editions.map(edition => edition.codebook)
}

spec fn count_at(view: GroupView, at: Int) -> Int { view.counts.get(at)?.count else 0 }

fn group_counts(
  groups: [Group],
  codebooks: [Frozen<Codebook>],
  at: Size,
  tally: Tally,
  edition: Int,
) -> List<GroupCount> {
  require at < codebooks.size
  claim result.size == groups.size

  // A group's count is of the people who gave its answers, which are the same in every edition.
  claim every position, group in groups {
    if group.is_steady(codebooks) { result[position].count == group.people_in(codebooks, tally) }
  }

  claim if (every group in groups { group.is_steady(codebooks) })
      and comparability.share_out_answers(groups, codebooks) {
    result.sum(counted => counted.count) + comparability.in_no_group(codebooks, tally)
      == tally.values().sum()
  }

  recoded = recoding.recode(codebooks[at].value, tally)
  var counts = List<GroupCount>()
  for done, group in groups {
    invariant counts.size == done

    count = group.count(at, recoded)
    prove if group.is_steady(codebooks) { count == group.people_in(codebooks, tally) } by {
      comparability.a_group_counts_its_people(group, codebooks, at, tally, recoded)
    }

    counts.push(GroupCount {
      edition,
      categories: group.categories[at],
      unresolved: group.unresolved_count(recoded),
      count,
    })
  }

  prove if (every group in groups { group.is_steady(codebooks) })
      and comparability.share_out_answers(groups, codebooks) {
    counts.sum(counted => counted.count) + comparability.in_no_group(codebooks, tally)
      == tally.values().sum()
  } by {
    comparability.the_groups_add_up(groups, codebooks, tally)
    prove counts.map(counted => counted.count)
      == groups.map(group => group.people_in(codebooks, tally))
  }

  counts
}

fn add_column(edit views: List<GroupView>, counts: [GroupCount], at: Size) {
  proved require views.size == counts.size, every view in views { view.counts.size == at }
  claim views.size == counts.size and every view in views { view.counts.size == at + 1 }
  claim views.sum(view => count_at(view, at)) == counts.sum(counted => counted.count)
  claim every done in 0..at {
    views.sum(view => count_at(view, done)) == (old views).sum(view => count_at(view, done))
  }

  for position, counted in counts { views[position].counts.push(counted) }
}
