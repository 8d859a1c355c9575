// What the claims on `totals` mean for a split, and why a series' ancestors are found.
part of series_totals

// A split is recorded in every edition that adopts it, so the claim on `totals` covers any series
// that one of its parts leads to and another doesn't.
pub proof fn a_split_ends_a_series_history(
  codebooks: [Frozen<Codebook>],
  edition: Int,
  split: Split,
  codes: Set<Code>,
) {
  require 0 <= edition < codebooks.size,
    Change.split(split).is_recorded_in(codebooks[edition].value)
  require any piece in split.into { leads_to(codebooks, edition, piece.code, codes) }
  require any piece in split.into { not leads_to(codebooks, edition, piece.code, codes) }
  claim has_part_of_a_split(codebooks, edition, codes)
}

// Nobody gets a count that a split withholds from a category by making a series of just that one.
pub proof fn a_series_of_one_is_split_off_with_it(
  codebooks: [Frozen<Codebook>],
  edition: Int,
  code: Code,
  codes: Set<Code>,
) {
  require every other: Code { codes.has(other) == (other == code) }
  claim has_part_of_a_split(codebooks, edition, codes)
    == history.was_split_off(codebooks, edition, code)
}

proof fn origins_lead_to(
  codebooks: [Frozen<Codebook>],
  edition: Int,
  codes: Set<Code>,
  ancestors: Set<Code>,
  origins: Set<Code>,
) {
  require 1 <= edition < codebooks.size
  require every other: Code {
    ancestors.has(other) == leads_to(codebooks, edition, other, codes)
  }

  require every origin: Code {
    origins.has(origin) == any other in ancestors { codebooks[edition].came_from(other, origin) }
  }

  claim every other: Code {
    origins.has(other) == leads_to(codebooks, edition - 1, other, codes)
  }
}
