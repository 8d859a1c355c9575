// What the claims on `figures` mean for a split and for a renaming, and why a figure adds up.
part of history

// A split is recorded in every edition that adopts it, so the claim on `figures` covers a part's
// descendants unless they have all the other parts too.
pub proof fn a_split_ends_a_history(
  codebooks: [Frozen<Codebook>],
  edition: Int,
  split: Split,
  code: Code,
) {
  require 0 <= edition < codebooks.size,
    Change.split(split).is_recorded_in(codebooks[edition].value)
  require any piece in split.into { is_ancestor(codebooks, edition, piece.code, code) }
  require any piece in split.into { not is_ancestor(codebooks, edition, piece.code, code) }
  claim was_split_off(codebooks, edition, code)
}

// So by the claims on `figures`, a count that reaches an edition of renamings reaches the one
// before.
pub proof fn a_renaming_ends_no_history(codebooks: [Frozen<Codebook>], edition: Int, code: Code) {
  require 1 <= edition < codebooks.size, codebooks[edition].is_sound()
  require codebooks[edition].is_renaming_of(codebooks[edition - 1].value),
    is_whole(codebooks, edition, code)
  claim not was_split_off(codebooks, edition, code) and is_whole(codebooks, edition - 1, code)
}

proof fn origins_are_ancestors(
  codebooks: [Frozen<Codebook>],
  edition: Int,
  code: Code,
  codes: Set<Code>,
  origins: Set<Code>,
) {
  require 1 <= edition < codebooks.size
  require every other: Code {
    codes.has(other) == is_ancestor(codebooks, edition, other, code)
  }

  require every origin: Code {
    origins.has(origin) == any other in codes { codebooks[edition].came_from(other, origin) }
  }

  claim every other: Code {
    origins.has(other) == is_ancestor(codebooks, edition - 1, other, code)
  }
}

proof fn whole_ancestors_add_up(
  figure: Figure,
  codebooks: [Frozen<Codebook>],
  edition: Int,
  code: Code,
  tally: Tally,
) {
  require is_whole(codebooks, edition, code),
    are_ancestors(figure.categories, codebooks, edition, code)
  require figure.categories.all_distinct(other => other)
  require figure.count == counted_in(latest(codebooks), code, tally.entry_list()),
    figure.unresolved == unresolved_in(codebooks, edition, code, tally)
  claim figure.agrees_with(codebooks[edition].value, tally)

  recoding.sum_of_categories(figure.categories, codebooks[edition].value, tally.entry_list())
}

pub spec fn shares_an_origin(codebook: Codebook, codes: Set<Code>) -> Bool {
  any code, category in codebook.categories {
    codes.has(code) and any other, sibling in codebook.categories {
      not codes.has(other) and sibling.origins.any(origin => category.origins.has(origin))
    }
  }
}
