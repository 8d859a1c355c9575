// Why a report's revisions add up.
part of revisions

// Counts add up to the same in any order of their codes.
proof fn sum_over_codes(codes: [Code], counts: Map<Code, Int>) {
  require codes.all_distinct(code => code), every code: Code { codes.has(code) == counts.has(code) }
  claim codes.sum(code => counts.get(code) else 0) == counts.values().sum()

  prove is_permutation(codes, counts.keys())

  permutation_sum(codes, counts.keys(), code => counts.get(code) else 0)
  prove counts.keys().map(code => counts.get(code) else 0) == counts.values()
}
