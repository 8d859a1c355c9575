// Traces one category's count back through earlier editions, for as long as it really has one.
part proofs/history

import ./changes { Change, Split }
import ./codebook { Codebook }
import ./names { Answer, Code }
import ./recoding { counted_in, Tally }
import ./results { Results }

// A category's count in some edition: the whole of these categories, and any of its answers that
// were unresolved then. `count` includes `unresolved`, which is how many people gave those.
pub data Figure { categories: List<Code>, unresolved: Int, count: Int }

// Returns a figure or none for each of these consecutive editions. The category is in the last one.
pub fn figures(editions: [Results], code: Code) -> List<Figure?> {
  require editions.size > 0
  claim result.size == editions.size

  // There's no count from before a split that the category has only some of the parts of.
  claim every edition in 0..editions.size {
    if was_split_off(editions, edition, code) {
      every earlier in 0..edition { result[earlier] is none }
    }
  }

  // Each count is of the people in that edition's table who gave one of the category's answers.
  claim every edition in 0..editions.size {
    if result[edition] is some(figure) {
      figure.count == counted_in(latest(editions), code, editions[edition].tally.entry_list())
    }
  }

  // Its `unresolved` are those of them whose answer was unresolved in that edition. The rest are
  // just the people whom the edition counts in the figure's categories.
  claim every edition in 0..editions.size {
    if result[edition] is some(figure) {
      figure.unresolved == unresolved_in(editions, edition, code, editions[edition].tally.value)
        and figure.agrees_with(editions[edition].codebook.value, editions[edition].tally.value)
    }
  }

  // It's made up of the category's ancestors, each of them whole, so nothing is ever apportioned.
  claim every edition in 0..editions.size {
    if result[edition] is some(figure) {
      are_ancestors(figure.categories, editions, edition, code)
        and is_whole(editions, edition, code)
    }
  }

  // No count is withheld for any other reason.
  claim result[editions.size - 1] is not none
  claim every edition in 1..editions.size {
    if result[edition] is not none
        and not was_split_off(editions, edition, code)
        and is_whole(editions, edition - 1, code) {
      result[edition - 1] is not none
    }
  }

  var found: List<Figure?> = List.filled(editions.size, none), codes = Set.of([code])
  answers = recoding.answers_of(editions[editions.size - 1].codebook.value, codes)
  prove every answer: Answer {
    answers.has(answer) == latest(editions).counts_in(answer, code)
  }

  for edition in reverse 0..editions.size {
    invariant found.size == editions.size
    invariant every earlier in 0..edition { found[earlier] is none }
    invariant edition == 0 or is_whole(editions, edition - 1, code)
    invariant edition == 0 or every other: Code {
      codes.has(other) == is_ancestor(editions, edition - 1, other, code)
    }

    invariant every later in max(edition, 1)..editions.size {
      not was_split_off(editions, later, code)
    }

    invariant every later in edition..editions.size {
      found[later] is some(figure)
        and figure.count == counted_in(latest(editions), code, editions[later].tally.entry_list())
        and are_ancestors(figure.categories, editions, later, code)
        and is_whole(editions, later, code)
    }

    invariant every later in edition..editions.size {
      found[later] is some(figure)
        and figure.unresolved == unresolved_in(editions, later, code, editions[later].tally.value)
        and figure.agrees_with(editions[later].codebook.value, editions[later].tally.value)
    }

    figure = figure_in(editions[edition], codes.keys().sorted(), answers)
    prove figure.count == counted_in(latest(editions), code, editions[edition].tally.entry_list())
    prove are_ancestors(figure.categories, editions, edition, code)
    prove figure.unresolved == unresolved_in(editions, edition, code, editions[edition].tally.value)
    prove figure.agrees_with(editions[edition].codebook.value, editions[edition].tally.value) by {
      whole_ancestors_add_up(figure, editions, edition, code, editions[edition].tally.value)
    }

    found[edition] = figure
    if edition == 0 { break }
    prove shares_an_origin(editions[edition].codebook.value, codes)
      == was_split_off(editions, edition, code)
    origins = whole_origins(editions[edition].codebook.value, codes) else break
    proof origins_are_ancestors(editions, edition, code, codes, origins)
    codes = origins
    if not holds_just(editions[edition - 1].codebook.value, codes, answers) { break }
  }

  found
}

pub spec fn latest(editions: [Results]) -> Codebook {
  require editions.size > 0

  editions[editions.size - 1].codebook.value
}

// How many people in this table gave one of the category's answers that this edition leaves
// unresolved.
spec fn unresolved_in(editions: [Results], edition: Int, code: Code, tally: Tally) -> Int {
  require 0 <= edition < editions.size

  tally.entry_list().sum(row => {
    is_unresolved = editions[edition].codebook.listed_under(row.key).size != 1
    if is_unresolved and latest(editions).counts_in(row.key, code) { row.value } else { 0 }
  })
}

// `recode` is proved to give each category its `counted_in`, so these are the counts that the
// edition shows.
spec fn Figure.agrees_with(self, codebook: Codebook, tally: Tally) -> Bool {
  @count - @unresolved == @categories.sum(code => counted_in(codebook, code, tally.entry_list()))
}

// Whether `code`, of the last edition, is this edition's `other` or descends from it.
pub spec fn is_ancestor(editions: [Results], edition: Int, other: Code, code: Code) -> Bool {
  decreases editions.size - edition

  if edition < 0 or edition >= editions.size - 1 { return other == code }
  any child, category in editions[edition + 1].codebook.categories {
    category.origins.has(other) and is_ancestor(editions, edition + 1, child, code)
  }
}

spec fn are_ancestors(codes: [Code], editions: [Results], edition: Int, code: Code) -> Bool {
  every other: Code {
    codes.has(other) == is_ancestor(editions, edition, other, code)
  }
}

// Whether one of the category's ancestors in this edition shares an origin with one that isn't.
pub spec fn was_split_off(editions: [Results], edition: Int, code: Code) -> Bool {
  0 <= edition < editions.size and any ancestor, category in editions[edition].codebook.categories {
    is_ancestor(editions, edition, ancestor, code)
      and any other, sibling in editions[edition].codebook.categories {
        not is_ancestor(editions, edition, other, code)
          and sibling.origins.any(origin => category.origins.has(origin))
      }
  }
}

// Whether its ancestors in this edition count nothing but its answers, and no other category counts
// any of them.
spec fn is_whole(editions: [Results], edition: Int, code: Code) -> Bool {
  0 <= edition < editions.size and every answer, codes in editions[edition].codebook.listings {
    codes.size != 1
      or is_ancestor(editions, edition, codes[0], code) == latest(editions).counts_in(answer, code)
  }
}

// Counts the people who gave these answers, and those of them whom the edition leaves unresolved.
fn figure_in(edition: Results, take categories: List<Code>, answers: Set<Answer>) -> Figure {
  claim identical(result.categories, categories)
  claim result.count
    == edition.tally.entry_list().sum(row => if answers.has(row.key) { row.value } else { 0 })
  claim result.unresolved == edition.tally.entry_list().sum(row => {
    is_unresolved = edition.codebook.listed_under(row.key).size != 1
    if answers.has(row.key) and is_unresolved { row.value } else { 0 }
  })

  rows = recoding.rows_for(answers, edition.tally.value)
  unresolved = rows.sum(row => if edition.codebook.is_unresolved(row.0) { row.1 } else { 0 })
  spec entries = edition.tally.entry_list().filter(row => answers.has(row.key))
  prove unresolved == entries.sum(row => {
    if edition.codebook.listed_under(row.key).size != 1 { row.value } else { 0 }
  })

  Figure { categories, unresolved, count: rows.sum(row => row.1) }
}

// Returns what these categories came from, or none if another category came from it too.
pub fn whole_origins(codebook: Codebook, codes: Set<Code>) -> Set<Code>? {
  claim if result is some(origins) {
    every origin: Code {
      origins.has(origin) == any code in codes { codebook.came_from(code, origin) }
    }
  }

  claim (result is none) == shares_an_origin(codebook, codes)

  var origins = Set<Code>()
  for code in codes {
    invariant every origin in origins {
      any done in codes { codebook.came_from(done, origin) }
    }

    invariant every done in codes {
      _rest.has(done) or every origin: Code {
        if codebook.came_from(done, origin) { origins.has(origin) }
      }
    }

    origins.extend(codebook.categories[code].origins)
  }

  is_shared = codebook.categories.any((code, category) => {
    not codes.has(code) and category.origins.any(origin => origins.has(origin))
  })

  if is_shared { none } else { origins }
}

// Whether these categories count nothing but these answers, and no other category counts any of
// them.
fn holds_just(codebook: Codebook, codes: Set<Code>, answers: Set<Answer>) -> Bool {
  codebook.listings.all((answer, listing) => {
    listing is not [_] or codes.has(listing[0]) == answers.has(answer)
  })
}
