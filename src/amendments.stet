// An amendment is a proposal's net effect on a codebook, and whom that concerns. Amendments that
// don't overlap can go into one edition, where each does just what its reviewers were shown.
import ./ambiguity
import ./changes
import ./codebook { Category, Codebook }
import ./names { Answer, Code }

pub data Amendment {
  categories: Map<Code, Category?>,   // what each changed category becomes, or none if it's retired
  listings: Map<Answer, List<Code>>,  // the same for listings, where an empty one is removed
  names: Set<Answer>,                 // the names and answers whose use changes
  concerned: Set<Code>,               // the categories that change, or that use one of `names`
  communities: Set<Code>,             // the communities of those categories
  recounted: Set<Code>,               // the old categories that retire, or gain or lose an answer
}

pub fn between(base: Codebook, revised: Codebook) -> Amendment {
  // A category is never renamed, retired or recounted behind its community's back.
  claim every code, category in base.categories {
    if revised.categories.get(code)?.name != category.name or result.recounted.has(code) {
      result.communities.has(category.community)
    }
  }

  claim every code: Code {
    result.recounted.has(code) == is_recounted(base, revised, code)
  }

  categories = changed_categories(base, revised)
  listings = changed_listings(base, revised)
  recounted = recounted_categories(base, revised)
  (names, sharing) = changed_names(base, revised)
  concerned = Set.of(categories.keys()).union(recounted).union(sharing)
  communities = communities_of(base, concerned).union(communities_of(revised, concerned))
  Amendment { categories, listings, names, concerned, communities, recounted }
}

fn changed_categories(base: Codebook, revised: Codebook) -> Map<Code, Category?> {
  claim every code, category in base.categories {
    if revised.categories.get(code)?.name != category.name { result.has(code) }
  }

  var changed = Map<Code, Category?>()
  for code, category in revised.categories {
    invariant every done, seen in revised.categories {
      _rest.has(done) or base.categories.get(done)?.name == seen.name or changed.has(done)
    }

    if base.categories.get(code)?.name != category.name { changed[code] = category }
  }

  for code, _ in base.categories {
    invariant every done, seen in base.categories {
      revised.categories.get(done)?.name == seen.name
        or changed.has(done)
        or (_rest.has(done) and not revised.categories.has(done))
    }

    if not revised.categories.has(code) { changed[code] = none }
  }

  changed
}

fn changed_listings(base: Codebook, revised: Codebook) -> Map<Answer, List<Code>> {
  var changed = revised.listings.filter((answer, codes) => base.listings.get(answer) != codes)
  for answer, _ in base.listings {
    if not revised.listings.has(answer) { changed[answer] = [] }
  }

  changed
}

// Returns the names whose use changes, and the categories that use them before or after.
fn changed_names(base: Codebook, revised: Codebook) -> (Set<Answer>, Set<Code>) {
  var names = Set<Answer>(), sharing = Set<Code>()
  (old_uses, new_uses) = (ambiguity.name_uses(base), ambiguity.name_uses(revised))
  for name in Set.of(old_uses.keys() + new_uses.keys()) {
    if old_uses.get(name) == new_uses.get(name) { continue }
    names.add(name)
    if old_uses.get(name) is some(use) { sharing.add_all(use.categories()) }
    if new_uses.get(name) is some(use) { sharing.add_all(use.categories()) }
  }

  (names, sharing)
}

fn communities_of(codebook: Codebook, codes: Set<Code>) -> Set<Code> {
  claim every code, category in codebook.categories {
    if codes.has(code) { result.has(category.community) }
  }

  var communities = Set<Code>()
  for code, category in codebook.categories {
    if codes.has(code) { communities.add(category.community) }
  }

  communities
}

// Returns the answers that land somewhere else under the revised codebook.
pub fn moved_answers(base: Codebook, revised: Codebook) -> Set<Answer> {
  claim every answer: Answer {
    result.has(answer) == (base.category_of(answer) != revised.category_of(answer))
  }

  listed = base.listings.keys() + revised.listings.keys()
  Set.of(listed.filter(answer => base.category_of(answer) != revised.category_of(answer)))
}

spec fn is_recounted(base: Codebook, revised: Codebook, code: Code) -> Bool {
  base.categories.has(code)
    and (not revised.categories.has(code) or any answer: Answer {
      (base.category_of(answer) == code) != (revised.category_of(answer) == code)
    })
}

fn recounted_categories(base: Codebook, revised: Codebook) -> Set<Code> {
  claim every code: Code { result.has(code) == is_recounted(base, revised, code) }

  moved = moved_answers(base, revised)
  losers = Set.of(moved.filter_map(answer => base.category_of(answer)))
  gainers = Set.of(moved.filter_map(answer => revised.category_of(answer)))
  Set.of(base.categories.keys().filter(code => {
    not revised.categories.has(code) or losers.has(code) or gainers.has(code)
  }))
}

pub fn Amendment.is_empty(self) -> Bool { @categories.is_empty() and @listings.is_empty() }

pub fn Amendment.is_pure_renaming(self) -> Bool { @listings.is_empty() and @recounted.is_empty() }

// Two amendments that concern one category or one name could together do what neither does alone.
pub fn Amendment.overlaps(self, other: Amendment) -> Bool {
  @concerned.has_any(other.concerned) or @names.has_any(other.names)
}

// Returns the position of the first amendment that overlaps an earlier one.
pub fn first_overlap(amendments: [Frozen<Amendment>]) -> Size? {
  var concerned = Set<Code>(), names = Set<Answer>()
  for at, amendment in amendments {
    if concerned.has_any(amendment.concerned) or names.has_any(amendment.names) { return at }
    concerned.add_all(amendment.concerned)
    names.add_all(amendment.names)
  }

  none
}

// Returns the next edition's codebook. No two of the amendments may overlap.
pub fn adopt(base: Codebook, amendments: [Frozen<Amendment>]) -> Codebook {
  var next = changes.carried_forward(base)
  for amendment in amendments {
    for code, changed in amendment.categories {
      if changed is some(category) {
        next.categories[code] = category
      } else {
        next.categories.swap_remove(code)
        next.retired.add(code)
      }
    }

    for answer, codes in amendment.listings {
      if codes.is_empty() {
        next.listings.swap_remove(answer)
      } else {
        next.listings[answer] = codes
      }
    }
  }

  next.check_size()
  next
}
