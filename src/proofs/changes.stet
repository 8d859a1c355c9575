// Why a later change leaves what an earlier one recorded.
part of changes

// The sources were carried forward and are now retired, and any new category came from just them.
spec fn replaces(before: Codebook, after: Codebook, sources: [Code]) -> Bool {
  every code: Code {
    after.retired.has(code) == (before.retired.has(code) or sources.has(code))
      and if sources.has(code) {
        before.categories.get(code)?.origins == [code] and not after.categories.has(code)
      } else if before.categories.has(code) {
        after.categories.get(code) == before.categories.get(code)
      } else {
        if after.categories.get(code) is some(made) {
          made.origins == sources and not before.retired.has(code)
        }
      }
  }
}

spec fn is_relisted(before: [Code], after: [Code], sources: Set<Code>, merged: Code) -> Bool {
  (before.size == 0 or after.size > 0) and every code: Code {
    after.has(code)
      == ((before.has(code) and not sources.has(code))
        or (code == merged and before.any(other => sources.has(other))))
  }
}

spec fn keeps_what_was_made(before: Codebook, after: Codebook) -> Bool {
  every code, made in before.categories {
    made.origins == [code]
      or (after.categories.get(code) is some(kept)
        and kept.community == made.community
        and kept.origins == made.origins)
  }
}

proof fn stays_recorded(change: Change, before: Codebook, after: Codebook) {
  require change.is_recorded_in(before), keeps_what_was_made(before, after)
  claim change.is_recorded_in(after)
}
