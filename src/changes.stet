// The changes that a proposal can make, and the codebook that they lead to.
import json { Json }
import ./codebook { add_in_order, Category, Codebook, Definition, Refusal }
import ./names { answer_of, Code, Name }

pub type Change = rename(Rename) | split(Split) | merge(Merge) | assign(Assign)
pub Change is Json { tag = :member("kind") }

pub data Rename { code: Code, name: Name }

// Each part lists its own answers. The old category's listings end with it.
pub data Split { code: Code, into: Parts }
pub type Parts = List<Definition> where it.size >= 2, "needs two or more categories"

// The merged category lists every answer that any of the old ones did.
pub data Merge { codes: Sources, into: Merged }
pub type Sources = List<Code> where it.size >= 2, "needs two or more categories"
pub data Merged { code: Code, name: Name, community: Code }

// Afterward, just these categories list the answer. With none or several, it's unresolved.
pub data Assign { answer: Name, to: List<Code> }

// Returns the next edition's codebook if nothing changes.
pub fn carried_forward(base: Codebook) -> Codebook {
  var next = copy base
  for code, _ in base.categories { next.categories[code].origins = [code] }

  next
}

// Returns the next edition's codebook if these changes are made, in order.
pub fn revise(base: Codebook, changes: [Change]) -> Codebook {
  // Renaming moves no answer, and neither makes nor retires a category.
  claim if succeeds and changes.all(change => change is :rename(_)) {
    identical(result.listings, base.listings)
      and every code: Code { result.categories.has(code) == base.categories.has(code) }
  }

  var next = carried_forward(base)
  for change in changes {
    match change {
      :rename(rename) => apply_rename(edit next, rename)
      :split(split) => apply_split(edit next, split)
      :merge(merge) => apply_merge(edit next, merge)
      :assign(assign) => apply_assign(edit next, assign)
    }
  }

  next.check_size()
  next
}

fn apply_rename(edit codebook: Codebook, rename: Rename) {
  edit category =
    codebook.categories.get(rename.code) else fail Refusal.unknown_category(rename.code)
  category.name = rename.name
}

fn apply_split(edit codebook: Codebook, split: Split) {
  retire(edit codebook, split.code)
  for _, edit listing in codebook.listings { listing.retain(code => code != split.code) }

  codebook.listings.retain((_, listing) => not listing.is_empty())
  for piece in split.into { codebook.define(piece, origins: [split.code]) }
}

fn apply_merge(edit codebook: Codebook, merge: Merge) {
  for code in merge.codes { retire(edit codebook, code) }

  Merged { code, name, community } = merge.into
  codebook.define(Definition { code, name, community, answers: [] }, origins: merge.codes.sorted())
  sources = Set.of(merge.codes)
  for _, edit listing in codebook.listings {
    if listing.any(other => sources.has(other)) {
      listing.retain(other => not sources.has(other))
      add_in_order(edit listing, code)
    }
  }
}

fn apply_assign(edit codebook: Codebook, assign: Assign) {
  for code in assign.to {
    if not codebook.categories.has(code) { fail Refusal.unknown_category(code) }
  }

  answer = answer_of(assign.answer)
  if assign.to.is_empty() {
    codebook.listings.swap_remove(answer)
  } else {
    codebook.listings[answer] = Set.of(assign.to).keys().sorted()
  }
}

// Only a category of the previous edition can be retired, so every origin is one of those.
fn retire(edit codebook: Codebook, code: Code) {
  category = codebook.categories.get(code) else fail Refusal.unknown_category(code)
  if category.origins != [code] { fail Refusal.just_made(code) }
  codebook.categories.swap_remove(code)
  codebook.retired.add(code)
}
