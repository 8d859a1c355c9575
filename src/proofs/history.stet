// What the claims on `figures` mean for a split and for a renaming, and why a figure adds up.
part of history

// A split is recorded in every edition that adopts it, so the claim on `figures` covers a part's
// descendants unless they have all the other parts too.
pub proof fn a_split_ends_a_history(editions: [Results], edition: Int, split: Split, code: Code) {
  require 0 <= edition < editions.size,
    Change.split(split).is_recorded_in(editions[edition].codebook.value)
  require any piece in split.into { is_ancestor(editions, edition, piece.code, code) }
  require any piece in split.into { not is_ancestor(editions, edition, piece.code, code) }
  claim was_split_off(editions, edition, code)
}

// So by the claims on `figures`, a count that reaches an edition of renamings reaches the one
// before.
pub proof fn a_renaming_ends_no_history(editions: [Results], edition: Int, code: Code) {
  require 1 <= edition < editions.size, editions[edition].codebook.is_sound()
  require editions[edition].codebook.is_renaming_of(editions[edition - 1].codebook.value),
    is_whole(editions, edition, code)
  claim not was_split_off(editions, edition, code) and is_whole(editions, edition - 1, code)
}

proof fn origins_are_ancestors(
  editions: [Results],
  edition: Int,
  code: Code,
  codes: Set<Code>,
  origins: Set<Code>,
) {
  require 1 <= edition < editions.size
  require every other: Code {
    codes.has(other) == is_ancestor(editions, edition, other, code)
  }

  require every origin: Code {
    origins.has(origin)
      == any other in codes { editions[edition].codebook.came_from(other, origin) }
  }

  claim every other: Code {
    origins.has(other) == is_ancestor(editions, edition - 1, other, code)
  }
}

proof fn whole_ancestors_add_up(
  figure: Figure,
  editions: [Results],
  edition: Int,
  code: Code,
  tally: Tally,
) {
  require is_whole(editions, edition, code),
    are_ancestors(figure.categories, editions, edition, code)
  require figure.categories.all_distinct(other => other)
  require figure.count == counted_in(latest(editions), code, tally.entry_list()),
    figure.unresolved == unresolved_in(editions, edition, code, tally)
  claim figure.agrees_with(editions[edition].codebook.value, tally)

  recoding.sum_of_categories(
    figure.categories,
    editions[edition].codebook.value,
    tally.entry_list(),
  )
}

pub spec fn shares_an_origin(codebook: Codebook, codes: Set<Code>) -> Bool {
  any code, category in codebook.categories {
    codes.has(code) and any other, sibling in codebook.categories {
      not codes.has(other) and sibling.origins.any(origin => category.origins.has(origin))
    }
  }
}
