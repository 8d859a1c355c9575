// The changes that a proposal can make, and the codebook that they lead to.
part proofs/changes

import json { Json }
import ./codebook {
  add_in_order, Category, Codebook, Definition, listable_answer, max_listed_answers,
  nonblank_answer, Refusal,
}
import ./names { Answer, Code, Name }

pub type Change = rename(Rename) | split(Split) | merge(Merge) | assign(Assign)
pub Change is Json { tag = :member("kind") }

pub data Rename { code: Code, name: Name }

// Each part lists its own answers. The old category's listings end with it.
pub data Split { code: Code, into: Parts }
pub type Parts = List<Definition> where it.size >= 2, "needs two or more categories"

// The merged category lists every answer that any of the old ones did.
pub data Merge { codes: Sources, into: Merged }
pub type Sources = List<Code> where it.size >= 2, "needs two or more categories"
pub data Merged { code: Code, name: Name, community: Code }

// Afterward, just these categories list the answer. With none or several, it's unresolved.
pub data Assign { answer: Name, to: List<Code> }

pub spec fn are_renamings(changes: [Change]) -> Bool { changes.all(change => change is :rename(_)) }

// Whether the codebook has the categories that this change makes, with their true origins.
pub spec fn Change.is_recorded_in(self, codebook: Codebook) -> Bool {
  match self {
    :split(split) => every piece in split.into {
      was_made(codebook, piece.code, piece.community, [split.code])
    }
    :merge(merge) => was_made(codebook, merge.into.code, merge.into.community, merge.codes.sorted())
    :rename(_) | :assign(_) => true
  }
}

spec fn was_made(codebook: Codebook, code: Code, community: Code, origins: [Code]) -> Bool {
  codebook.categories.get(code) is some(category)
    and category.community == community
    and category.origins == origins
    and not origins.has(code)
}

// Returns the next edition's codebook if nothing changes.
pub fn carried_forward(base: Codebook) -> Codebook {
  claim identical(result.listings, base.listings) and identical(result.retired, base.retired)
  claim every code: Code { result.carries(base, code) }

  var next = copy base
  for code, _ in base.categories { next.categories[code].origins = [code] }

  next
}

// A list may be too large until a later change in the same proposal trims it. But a split or a
// merge goes through the whole list, so it can't have more listed answers than this when one
// begins.
const max_listed_answers_midway = 2 * max_listed_answers

// Returns the next edition's codebook if these changes are made, in order.
pub fn amend(base: Codebook, changes: [Change]) -> Codebook {
  // Renaming moves no answer, and neither makes nor retires a category.
  claim if succeeds and are_renamings(changes) {
    identical(result.listings, base.listings)
      and every code: Code { result.categories.has(code) == base.categories.has(code) }
  }

  // Each category's origins are what the changes say, and no retired code comes back.
  claim if succeeds { result.follows(base) and result.succeeds_all_of(base) }
  claim if succeeds and base.is_sound() { result.is_sound() }
  claim if succeeds {
    every change in changes { change.is_recorded_in(result) }
  }

  var next = carried_forward(base)
  for done, change in changes {
    invariant next.follows(base)
    invariant next.succeeds_all_of(base)
    invariant if base.is_sound() { next.is_sound() }
    invariant every earlier in changes[..done] { earlier.is_recorded_in(next) }

    if change is :split(_) | :merge(_) { next.check_size(max_answers: max_listed_answers_midway) }

    spec before = next
    match change {
      :rename(rename) => apply_rename(edit next, rename)
      :split(split) => apply_split(edit next, split)
      :merge(merge) => apply_merge(edit next, merge)
      :assign(assign) => apply_assign(edit next, assign)
    }

    prove keeps_what_was_made(before, next)
    prove change.is_recorded_in(next)
    prove next.succeeds_all_of(before)
    prove every origin: Code {
      if before.has_successor(origin) { next.has_successor(origin) }
    }

    prove every earlier in changes[..done] { earlier.is_recorded_in(next) } by {
      stays_recorded(earlier, before, next)
    }
  }

  next.check_size()
  next
}

fn apply_rename(edit codebook: Codebook, rename: Rename) {
  edit category =
    codebook.categories.get(rename.code) else fail Refusal.unknown_category(rename.code)
  _ = nonblank_answer(rename.name)
  category.name = rename.name
}

fn apply_split(edit codebook: Codebook, split: Split) {
  claim if succeeds { codebook.has_successor(split.code) }
  claim if succeeds and (old codebook).is_sound() { codebook.is_sound() }
  claim if succeeds { replaces(old codebook, codebook, [split.code]) }
  claim if succeeds {
    every piece in split.into {
      was_made(codebook, piece.code, piece.community, [split.code])
    }
  }

  // A split takes no answer from another category's list, and adds none to it.
  claim if succeeds { only_unlists(old codebook, codebook, split.code) }

  retire(edit codebook, split.code)
  unlist(edit codebook.listings, split.code)
  for done, piece in split.into {
    invariant only_unlists(old codebook, codebook, split.code)

    invariant replaces(old codebook, codebook, [split.code])
    invariant every earlier in split.into[..done] {
      was_made(codebook, earlier.code, earlier.community, [split.code])
    }

    codebook.define(piece, origins: [split.code])
  }
}

fn unlist(edit listings: Map<Answer, List<Code>>, source: Code) {
  claim every _, codes in listings { codes.size > 0 }
  claim every answer: Answer {
    every code: Code {
      (listings.get(answer) is some(codes) and codes.has(code))
        == ((old listings).get(answer) is some(old_codes)
          and old_codes.has(code)
          and code != source)
    }
  }

  spec before = listings
  for at in 0..listings.size {
    invariant listings.keys() == before.keys()
    invariant every i in 0..at {
      listings.value_at(i) == before.value_at(i).filter(code => code != source)
    }

    invariant every i in at..listings.size { listings.value_at(i) == before.value_at(i) }

    listings.value_at(at).retain(code => code != source)
  }

  prove every answer, codes in before {
    listings.get(answer) == codes.filter(code => code != source)
  }

  prove every answer, _ in listings { before.has(answer) }
  listings.retain((_, listing) => not listing.is_empty())
}

fn apply_merge(edit codebook: Codebook, merge: Merge) {
  claim if succeeds {
    every source in merge.codes { codebook.has_successor(source) }
  }

  claim if succeeds and (old codebook).is_sound() { codebook.is_sound() }
  claim if succeeds { replaces(old codebook, codebook, merge.codes.sorted()) }
  claim if succeeds {
    was_made(codebook, merge.into.code, merge.into.community, merge.codes.sorted())
  }

  for done, code in merge.codes {
    invariant replaces(old codebook, codebook, merge.codes[..done])
    invariant every other, _ in codebook.categories { (old codebook).categories.has(other) }

    retire(edit codebook, code)
  }

  Merged { code, name, community } = merge.into
  codebook.define(Definition { code, name, community, answers: [] }, origins: merge.codes.sorted())
  relist(edit codebook.listings, Set.of(merge.codes), code)
}

fn relist(edit listings: Map<Answer, List<Code>>, sources: Set<Code>, merged: Code) {
  claim listings.keys() == (old listings).keys()
  claim every at in 0..listings.size {
    is_relisted((old listings).value_at(at), listings.value_at(at), sources, merged)
  }

  for at in 0..listings.size {
    edit listing = listings.value_at(at)
    if listing.any(other => sources.has(other)) {
      listing.retain(other => not sources.has(other))
      add_in_order(edit listing, merged)
    }
  }
}

fn apply_assign(edit codebook: Codebook, assign: Assign) {
  claim if succeeds and (old codebook).is_sound() { codebook.is_sound() }

  for code in assign.to {
    if not codebook.categories.has(code) { fail Refusal.unknown_category(code) }
  }

  answer = listable_answer(assign.answer)
  if assign.to.is_empty() {
    codebook.listings.swap_remove(answer)
  } else {
    codebook.listings[answer] = Set.of(assign.to).keys().sorted()
  }
}

// Only a category of the previous edition can be retired, so every origin is one of those.
fn retire(edit codebook: Codebook, code: Code) {
  category = codebook.categories.get(code) else fail Refusal.unknown_category(code)
  if category.origins != [code] { fail Refusal.just_made(code) }
  codebook.categories.swap_remove(code)
  codebook.retired.add(code)
}

// Of the old categories, `source` lists nothing now, and the others list just what they did.
spec fn only_unlists(before: Codebook, after: Codebook, source: Code) -> Bool {
  every answer: Answer {
    every code, _ in before.categories {
      after.lists(answer, code) == (before.lists(answer, code) and code != source)
    }
  }
}
