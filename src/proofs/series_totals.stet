// What the claims on `totals` mean for a split, and why a series' ancestors are found.
part of series_totals

// A split is recorded in every edition that adopts it, so the claim on `totals` covers any series
// that one of its parts leads to and another doesn't.
pub proof fn a_split_ends_a_series_history(
  editions: [Results],
  edition: Int,
  split: Split,
  codes: Set<Code>,
) {
  require 0 <= edition < editions.size,
    Change.split(split).is_recorded_in(editions[edition].codebook.value)
  require any piece in split.into { leads_to(editions, edition, piece.code, codes) }
  require any piece in split.into { not leads_to(editions, edition, piece.code, codes) }
  claim has_part_of_a_split(editions, edition, codes)
}

// Nobody gets a count that a split withholds from a category by making a series of just that one.
pub proof fn a_series_of_one_is_split_off_with_it(
  editions: [Results],
  edition: Int,
  code: Code,
  codes: Set<Code>,
) {
  require every other: Code { codes.has(other) == (other == code) }
  claim has_part_of_a_split(editions, edition, codes)
    == history.was_split_off(editions, edition, code)
}

proof fn origins_lead_to(
  editions: [Results],
  edition: Int,
  codes: Set<Code>,
  ancestors: Set<Code>,
  origins: Set<Code>,
) {
  require 1 <= edition < editions.size
  require every other: Code {
    ancestors.has(other) == leads_to(editions, edition, other, codes)
  }

  require every origin: Code {
    origins.has(origin)
      == any other in ancestors { editions[edition].codebook.came_from(other, origin) }
  }

  claim every other: Code {
    origins.has(other) == leads_to(editions, edition - 1, other, codes)
  }
}
