// Adds up a series' written answers in each edition's table.
part proofs/series_totals

import ./changes { Change, Split }
import ./codebook { Codebook }
import ./history { is_ancestor, latest }
import ./names { Answer, Code }
import ./recoding { counted_in, is_counted_in, Tally }
import ./results { Results }

// Returns a total or none for each of these consecutive editions. `codes` are the series'
// categories, which are in the last one.
pub fn totals(editions: [Results], codes: Set<Code>) -> List<Int?> {
  require editions.size > 0
  claim result.size == editions.size

  // Every total is of the same answers, which the last edition counts in the series' categories.
  claim every edition in 0..editions.size {
    if result[edition] is some(total) {
      total == editions[edition].tally.entry_list().sum(row => {
        if is_counted_in(latest(editions), codes.keys(), row.key) { row.value } else { 0 }
      })
    }
  }

  // The last is the sum of the counts that `recode` is proved to give those categories.
  claim result[editions.size - 1] is some(total)
    and total == codes.keys().sum(code => {
      counted_in(latest(editions), code, editions[editions.size - 1].tally.entry_list())
    })

  // There's none before a split that the series has only some of the parts of, and only there.
  claim every edition in 0..editions.size {
    (result[edition] is none)
      == any later in edition + 1..editions.size { has_part_of_a_split(editions, later, codes) }
  }

  answers = recoding.answers_of(editions[editions.size - 1].codebook.value, codes)
  proof recoding.sum_of_categories(
    codes.keys(),
    latest(editions),
    editions[editions.size - 1].tally.entry_list(),
  )
  first = first_with_a_total(editions, codes)
  List.filled_by(editions.size, edition => {
    if edition < first {
      none
    } else {
      recoding.rows_for(answers, editions[edition].tally.value).sum(row => row.1)
    }
  })
}

// Whether one of the series' categories is this edition's `other` or descends from it.
spec fn leads_to(editions: [Results], edition: Int, other: Code, codes: Set<Code>) -> Bool {
  any code in codes { is_ancestor(editions, edition, other, code) }
}

// Whether a category of this edition that leads to the series shares an origin with one that
// doesn't.
spec fn has_part_of_a_split(editions: [Results], edition: Int, codes: Set<Code>) -> Bool {
  0 <= edition < editions.size and any ancestor, category in editions[edition].codebook.categories {
    leads_to(editions, edition, ancestor, codes)
      and any other, sibling in editions[edition].codebook.categories {
        not leads_to(editions, edition, other, codes)
          and sibling.origins.any(origin => category.origins.has(origin))
      }
  }
}

// A total from before a split that the series has only some of the parts of would be a historical
// count for those parts. An answer that has moved doesn't matter here, as it does to a category.
fn first_with_a_total(editions: [Results], codes: Set<Code>) -> Int {
  require editions.size > 0
  claim 0 <= result < editions.size
  claim result == 0 or has_part_of_a_split(editions, result, codes)
  claim every later in result + 1..editions.size { not has_part_of_a_split(editions, later, codes) }

  var ancestors = copy codes
  for edition in reverse 1..editions.size {
    // `ancestors` are the categories that lead to the series, in the edition that's next to visit.
    invariant every other: Code {
      ancestors.has(other) == leads_to(editions, edition - 1, other, codes)
    }

    origins = history.whole_origins(editions[edition].codebook.value, ancestors) else return edition
    proof origins_lead_to(editions, edition, codes, ancestors, origins)
    ancestors = origins
  }

  0
}
